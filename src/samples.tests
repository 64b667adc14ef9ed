// Plans that the tests of several modules share. sketches.tests has the random ones.
pub const sample: Str = embed "../plans/marigold.plan"
