# 2% methane, 21% oxygen and the rest nitrogen, blended by partial pressure to 1000 kPa.

# Turning up an open line would fill the manifold, and one may be opened by hand before any step.
set methane 20 when oxygen closed and nitrous closed and methane closed and hydrogen closed and nitrogen closed and argon closed
set nitrogen 790 when nitrogen closed
set oxygen 1000 when oxygen closed

# Start from an empty, sealed manifold.
open vacuum when vent closed and oxygen closed and nitrous closed and methane closed and hydrogen closed and nitrogen closed and argon closed
wait 5 when manifold <= 0
close vacuum

open methane when manifold <= 0 and methane >= 20 and methane <= 20 and vacuum closed and vent closed
close methane

# Dilute the fuel before any oxygen goes in.
open nitrogen when manifold >= 20 and manifold <= 20 and nitrogen >= 790 and nitrogen <= 790 and blend methane >= 1000000
close nitrogen

open oxygen when manifold >= 790 and manifold <= 790 and oxygen >= 1000 and blend methane >= 25316 and blend nitrogen >= 974684
close oxygen

# Check the result in a step of its own, so that a wrong one doesn't keep the oxygen open. Shares
# are rounded, so each is held to its exact value.
wait 0 when oxygen closed and nitrous closed and methane closed and hydrogen closed and nitrogen closed and argon closed and vent closed and vacuum closed and manifold >= 1000 and blend oxygen >= 210000 and blend oxygen <= 210000 and blend methane >= 20000 and blend methane <= 20000 and blend nitrogen >= 770000 and blend nitrogen <= 770000 and blend nitrous <= 0 and blend hydrogen <= 0 and blend argon <= 0
