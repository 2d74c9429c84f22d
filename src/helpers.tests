import ./lengths { Length }

pub fn length(text: Str) -> Length { Length.read(text) else panic("{text} isn't a length") }
