expect wish(:only(:spicy)) == "with only spicy"
expect wish(:without(:herb)) == "with no herb"
expect wish(:exactly(2, :pudding)) == "with exactly 2 pudding"
