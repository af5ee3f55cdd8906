# swaths
Resamples a scanning satellite's passes onto a polar grid, for a caller in Rust.
