// The two famous gardens that every album starts with.
import ./perfect { Perfect }

pub table Classic | story: Str | code: Str {
  brooks          | "Leonard Brooks cut this one into a jigsaw, and his mother fitted it together a different way." | "A0022B2043C4081D4173E7184F0216G1223H1336I3355J5374K5465L6486M3566"
  duijvestijn     | "The garden itself is square. Adrianus Duijvestijn found it by computer in 1978." | "A0034B3092C90c1D91b2Eb1c3F3264G6285H82b3I83a5Ja3c7K0419L1448M4456N5465O5576P75a7Q4678R77caS1829T287aU092a"
}

pub fn Classic.garden(self) -> Perfect {
  claim Perfect.read(@code) == result

  Perfect.read(@code) else panic("a classic garden wasn't approved")
}

pub fn with_classics(own: [Perfect]) -> List<Perfect> {
  own + Classic.all.map(classic => classic.garden())
}
