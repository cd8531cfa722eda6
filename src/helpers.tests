import big { Integer }
import ./outline
import ./parser
import ./polynomial { Polynomial }
import ./program { Program }

pub type Small = Int where -6 <= it <= 6
pub type Smalls = List<Small> where it.size <= 5

pub fn whole(n: Int) -> Integer { Integer.from_int(n) }

pub fn with_differences(differences: [Small]) -> Polynomial {
  Polynomial { differences: differences.map(difference => whole(difference)) }
}

pub fn program_of(source: Str) -> Program { outline.of(parser.parse(source)) }
