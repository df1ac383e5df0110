90	144	the old poet
252	320	Gunnar
