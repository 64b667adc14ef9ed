# The Story in Any Order

Walk through a planned exhibition as a visitor, and discover which routes deliver the ending before the beginning.

    stet build -o tmp/story
    tmp/story plans/marigold.plan
