Gunnar rode home, and Njal came out to meet him.
Njal said: "Hear what the old poet made:
Cattle die, and kinsmen die,
and so will you yourself."
Gunnar answered: "My mother used to say: 'Bare is the back
of a brotherless man.' But I have a verse too:
Fair is the slope, and pale the fields,
I will ride home and not go."
