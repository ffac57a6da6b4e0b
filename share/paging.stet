// Anyone can add anyone to a hearing, so the lists on a person's first screen come a page at a time.

pub const page_size = 12
