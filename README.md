# Station Contention Picture

Draws a PPM timeline of each shared ground station's day.
