# Confidential Parts Price Benchmark
An HTTP service where electronics buyers upload last year's purchases in secret, and learn how their prices compare.
