import ./syntax
import ./wording

// Words what stops a step while oxygen is open at 200 kPa.
fn obstacle_to(step_text: Str) -> Text {
  panel = Panel().after(:set(:oxygen, 200)).after(:open(:oxygen))
  step = syntax.parse_recipe("test", step_text).steps[0]
  wording.obstacle(step.obstacle(panel) else return "none", panel)
}

test obstacle_to {
  "wait 1 when oxygen open and vent closed"         => "none"
  "wait 1 when manifold <= 200 and manifold >= 200" => "none"
  "wait 1 when manifold <= 199"                     => "needs manifold <= 199, but it is 200"
  "wait 1 when argon >= 1"                          => "needs argon >= 1, but it is 0"
  "wait 1 when vent open and oxygen closed"         => "needs vent open, but it is closed"
  "open argon when oxygen closed"                   => "needs oxygen closed, but it is open"
  "open methane"                                    => "oxidizer oxygen and fuel methane would be open together"
}

test "a condition on the blend is about one gas's share, and allows equality" {
  expect obstacle_to("wait 1 when blend oxygen <= 495000 and blend oxygen >= 495000") == "none"
  expect obstacle_to("wait 1 when blend oxygen >= 495001")
    == "needs blend oxygen >= 495001, but it is 495000"
  expect obstacle_to("open methane when blend nitrogen <= 504999")
    == "needs blend nitrogen <= 504999, but it is 505000"
}
