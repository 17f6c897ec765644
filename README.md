# Order book at any instant

An HTTP service that rebuilds a market's waiting orders from numbered events. SPEC.md describes it.
