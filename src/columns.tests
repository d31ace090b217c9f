expect cubic_meters(499_999) == "0.000" and cubic_meters(999_500_000) == "1.000"
expect cubic_meters(-499_999) == "0.000" and cubic_meters(-500_000) == "-0.001"

expect [-6, -5, -1, 0, 2, 5].map(number => rounded_quotient(number, 4)) == [-2, -1, 0, 0, 1, 1]
