// Paints outlined captions directly into raw 4:2:0 video frames.

pub module
