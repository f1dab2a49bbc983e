# guess

An emulator of a processor that guesses the values of slow loads. SPEC.md describes it.
