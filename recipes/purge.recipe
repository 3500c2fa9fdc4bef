# Flushes the manifold with nitrogen, and leaves it sealed at atmospheric pressure.
set nitrogen 300
open vent when oxygen closed and nitrous closed and methane closed and hydrogen closed and argon closed and vacuum closed
open nitrogen when vent open and nitrogen >= 102
wait 10 when vent open and nitrogen open
close nitrogen
close vent when manifold <= 101

# Check the result in a step of its own, so that a wrong one doesn't keep the nitrogen open.
wait 0 when oxygen closed and nitrous closed and methane closed and hydrogen closed and nitrogen closed and argon closed and vent closed and vacuum closed and manifold >= 101 and manifold <= 101 and blend nitrogen >= 1000000
