// Removes haze and color loss from a reef photograph, given the distance to each pixel.
