expect choose(:automatic, 10_000_000_000, 7) == :exact(10_000_000_000)
expect choose(:automatic, 10_000_000_001, 7) == :sampled(1_000_000, 7)
expect choose(:automatic, none, 7) == :sampled(1_000_000, 7)
expect choose(:samples(50), 4, 7) == :sampled(50, 7)
expect choose(:exact, 10_000_000_001, 7) == :exact(10_000_000_001)
expect choose(:exact, none, 7) fails TooManyArrangements {}
