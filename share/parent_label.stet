// Two families can have the same names, so a parent is never shown without their home.
pub fn with_home(name: Str, home: Str) -> Text { "{name} ({home})" }
