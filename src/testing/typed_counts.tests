// The keys that enter the judgments which several tests begin with. The last count stays selected.

// Robbery is 5 years, Assault is 2 years and 6 months, and Firearm is 3 years.
pub const unnumbered_counts = "aRobbery\t5\raAssault\t2\t6\raFirearm\t3\r"

pub const robbery_counts = "aCount 1 Robbery\t5\raCount 2 Assault\t2\raCount 3 Firearm\t10\r"

// Count 3 is 18 months.
pub const fraud_counts = "aCount 1 Fraud\t5\raCount 2 Theft\t3\raCount 3 Forgery\t\t18\r"

// The same, with Count 3 consecutive to Count 1.
pub const linked_fraud_counts = fraud_counts + "s3\r1\r"
