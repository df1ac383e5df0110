119	205	a later scribe
