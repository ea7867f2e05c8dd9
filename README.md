# mirrortune

Recommends a loop speed and gain for a telescope's adaptive optics, for tonight's wind and guide
star.
