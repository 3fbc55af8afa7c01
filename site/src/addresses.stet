// The addresses of the screens that are about one essay.
import ./rules/essay { EssayId }

pub fn of_essay(id: EssayId) -> Href { "/essays/{Int(id)}" }

pub fn of_copy(id: EssayId) -> Href { "/copies?essay={Int(id)}" }
