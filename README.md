# Gas Handling Journal

A TCP controller for a simulated gas-blending panel. SPEC.md says what it's for.
