0	252	1r
252	322	1v
