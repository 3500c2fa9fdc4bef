// The controller's link to the panel itself, and the simulation that stands in for it.
import ./panel { Panel }
import ./valve { Move }

pub port Hardware {
  // Puts the panel in the state that was rebuilt from the journal.
  restore(panel: Panel)
  carry_out(move: Move)
  read() readonly -> Panel
}

// Like a real panel, it does as it's told, even if that's unsafe. Its pressure settles at once.
pub type SimulatedPanel { panel: Panel = Panel() }

pub fn SimulatedPanel.new() -> SimulatedPanel { SimulatedPanel {} }

pub SimulatedPanel is Hardware {
  fn restore(edit self, panel: Panel) {
    claim identical(@panel, panel)

    @panel = panel
  }

  fn carry_out(edit self, move: Move) {
    claim identical(@panel, (old @panel).after(move))

    @panel = @panel.after(move)
  }

  fn read(self) -> Panel { @panel }
}
