# insets
Decides which outlying or crowded parts of a drawing deserve their own boxes, and tucks those insets into the main view's empty space.
