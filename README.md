# Open World Trouble Spots
A server that collects positions and incidents from automated playtesters. SPEC.md says what it's for.
