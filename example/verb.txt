7	11	ride
97	100	die
114	117	die
299	303	ride
