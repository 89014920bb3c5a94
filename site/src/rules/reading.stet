// What some fields amount to so far: a value, or else what to tell the person who's filling them
// in.
pub type Reading<T> = complete(T) | incomplete(advice: Text)
