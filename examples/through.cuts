# Through and through: every cut is parallel, and the boards keep their bark.
kerf 3
saw top 32 x all
