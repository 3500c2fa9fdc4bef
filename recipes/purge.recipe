# Flushes the manifold with nitrogen, and leaves it sealed at atmospheric pressure.
set nitrogen 300
open vent when oxygen closed and nitrous closed and methane closed and hydrogen closed and argon closed and vacuum closed
open nitrogen when vent open
wait 10 when vent open and nitrogen open
close nitrogen
close vent when manifold <= 101
