// A selector, once it's been parsed.

// Something that's asked of one node.
pub type Test = anything | name(Text) | id(Text) | class(Text)
