61	144	Njal
164	320	Gunnar
188	226	Gunnar's mother
