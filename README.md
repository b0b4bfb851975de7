# Clay Figures Under a Strobe

A turntable toy for the terminal. SPEC.md describes it.
