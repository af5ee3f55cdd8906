// Resamples a scanning satellite's passes onto a polar grid.

import ./src/projection
