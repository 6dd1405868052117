jahki	år
vuovdi	skog
čáhci	vann
ja	og
vuovdi	selger
cuoppu	frosk
