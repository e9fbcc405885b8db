// The saved files don't hold what the program wrote, or break one of its rules.
pub data Damage { problem: Text }
