// The line protocol: what a technician may send, and the reply to each command.
import ./controller { Controller }
import ./entry { Entry }
import ./hardware { Hardware }
import ./journal { Journal, WriteFailed }
import ./recipe { RecipeName }
import ./recipe_files { BadRecipe }
import ./state { Refusal }
import ./syntax { BadSyntax }
import ./valve { Move }
import ./wording

type Question = valves | pressures | blend | status | preview
type Command = ask(Question) | move(Move) | load(RecipeName) | start | pause | resume | abort

// The line doesn't begin with a command, so its sender may be speaking some other protocol.
pub data UnknownCommand {}

fn parse_command(line: [u8]) -> Command {
  text = line.utf8_lossy().lower_ascii()
  words = text.words().list()
  match words {
    ["load", ..] => :load(syntax.parse_recipe_name(words[1..]))
    ["open" | "close" | "set", ..] => :move(syntax.parse_move(words))
    [name] if one_word_command(name) is some(command) => command
    [name, ..] if one_word_command(name) is not none => fail BadSyntax {
      reason: "{name} takes no arguments",
    }
    else => fail UnknownCommand {}
  }
}

fn one_word_command(name: Str) -> Command? {
  match name {
    "start" => :start
    "pause" => :pause
    "resume" => :resume
    "abort" => :abort
    else => :ask(try Question.from_name(name))
  }
}

// Carries out the command on a line, and returns its one line of reply.
pub fn respond(edit controller: Controller, recipes: Path, line: [u8]) -> Text
    fails UnknownCommand {
  run(edit controller, recipes, parse_command(line)) catch e {
    match e {
      UnknownCommand(unknown) => fail unknown
      BadSyntax(bad) => "error syntax: {bad.reason}"
      BadRecipe(bad) => "error recipe: {bad.reason}"
      Refusal(reason) => "error {wording.refusal(reason, controller.state().panel)}"
      WriteFailed(failure) => if failure.may_remain {
        "error journal-unsure: nothing was done, but a restart before the disk recovers may do it"
      } else {
        "error journal: it couldn't be written, so nothing was done"
      }
    }
  }
}

// The one kind of line that isn't a reply.
pub fn event(controller: Controller) -> Text { "event {wording.status(controller)}" }

spec fn is_outcome_of(command: Command, earlier: [Entry], later: [Entry]) -> Bool {
  match command {
    :move(move) => later == earlier + [:by_hand(move)]
    :load(name) => any recipe_files.read(_, asked) returned recipe {
      asked == name and later == earlier + [:load(recipe)]
    }
    :start => later == earlier + [:start]
    :abort => later == earlier + [:abort_and_shut_off]
    :ask(_) | :pause | :resume => later == earlier
  }
}

fn run(edit controller: Controller, recipes: Path, command: Command) -> Text {
  // **As asked.** A command that works journals its own entry, if it has one, and nothing else.
  spec earlier = (old controller).state().entries
  claim if succeeds {
    is_outcome_of(command, earlier, controller.state().entries)
  } else {
    controller.state().entries == earlier
  }

  // No command is turned away here, unless its recipe can't be read. The controller decides.
  claim match command {
    :move(move) => Controller.move_by_hand(_, move) called
    :load(_) => recipe_files.read failed _ or Controller.load called
    :start => Controller.start called
    :abort => Controller.abort called
    :pause => Controller.pause called
    :resume => succeeds == state.can_take_next_step((old controller).state())
    :ask(:preview) => succeeds == ((old controller).state().job is not none)
    :ask(_) => succeeds
  }

  // A question changes nothing, and doesn't need the disk.
  claim if command is :ask(_) {
    identical(controller, old controller) and Journal.commit never called
  }

  // Only `start` and `resume` set a recipe running, and `pause` and `abort` always stop it.
  claim if command is :start | :resume {
    fails or controller.is_running()
  } else {
    (old controller).is_running() or not controller.is_running()
  }

  claim if command is :pause | :abort { not controller.is_running() }

  match command {
    :ask(question) => return "ok {answer(controller, question)}"
    :move(move) => {
      controller.move_by_hand(move)
      return "ok manifold={Hardware.read().manifold()}"
    }
    :load(name) => controller.load(recipe_files.read(recipes, name))
    :start => controller.start()
    :pause => controller.pause()
    :resume => controller.resume()
    :abort => controller.abort()
  }

  "ok {wording.status(controller)}"
}

fn answer(controller: Controller, question: Question) -> Text {
  match question {
    :valves => wording.valves(Hardware.read())
    :pressures => wording.pressures(Hardware.read())
    :blend => wording.shares(Hardware.read())
    :status => wording.status(controller)
    :preview => {
      current = controller.state()
      job = current.job else fail Refusal.no_recipe
      ending = current.preview() else panic("a loaded recipe has a preview")
      wording.preview(job.recipe, ending)
    }
  }
}
