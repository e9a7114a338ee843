// Measures local texture in sixteen-bit images, by counting the pairs of neighboring gray levels in
// a sliding window.

pub module
