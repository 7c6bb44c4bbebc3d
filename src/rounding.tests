expect round_price(0.00123456) == 0.001235 and round_price(123_456.0) == 123_500.0
