# reefcolor

A library, called from C++, that removes haze and color loss from reef photographs.
