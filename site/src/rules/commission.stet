// The committee's commissions. Each has a starting sketch, a wish, and a par, which is the fewest
// flips that can meet the wish. Saved attempts and results know a commission by its number.
import ./perfect { Perfect }
import ./plan { Plan }
import ./plan_code
import ./survey { survey }
import ./wish { Wish }

pub table Commission | wish: Wish       | par: Int | code: Str {
  first              | :approval        | 2        | "A0031B3053C0114D1122E2134F1224G3344H4355I0445"
  second             | :walls(104, 105) | 2        | "A0031B3052C0114D1132E1243F4256G1324H2345I0426J2546"
  third              | :largest(8)      | 3        | "A0021B2042C4056D0123E2244F0315G1324H1435I3446J0536"
  fourth             | :apart(1, 2)     | 3        | "A0015B1031C3043D4052E1133F4254G1344H1425I2456J0526"
  fifth              | :approval        | 3        | "A0031B3052C0133D3254E0316F1326G2335H3445I4456J2546"
  sixth              | :walls(127, 209) | 3        | "A0041B4062C0142D0214E1233F3255G5265H1324I2335J0426K2566"
  seventh            | :largest(4)      | 4        | "A0031B3071C0113D1142E4154F5164G6175H1223I2244J0325K2465"
  eighth             | :apart(1, 7)     | 4        | "A0012B1022C2031D3051E5073F2144G4155H0224I5365J6376K0446L4566"
  ninth              | :approval        | 4        | "A0031B3063C0112D1133E0213F0325G2344H4355I5366J2445K0556"
  tenth              | :walls(288, 305) | 5        | "A0041B4064C0123D2142E2244F0317G1325H2465I1556J5567K1637L3657"
  eleventh           | :largest(3)      | 5        | "A0013B1021C2031D3043E4054F5072G1133H5265I6276J0344K0455L0566"
  twelfth            | :apart(4, 6)     | 5        | "A0041B4071C0124D2172E2263F6275G2354H5365I0417J1456K5577L1637M3657"
}

pub fn Commission.number(self) -> Int { Int(self) + 1 }

// It's none for anything but a commission's number, since an address can hold any text at all.
pub fn Commission.numbered(text: Str) -> Commission? {
  Commission.all.first_where(commission => "{commission.number()}" == text)
}

pub fn Commission.next(self) -> Commission? { Commission.all.get(Int(self) + 1) }

pub fn Commission.start(self) -> Plan {
  plan_code.read(@code) else panic("a commission's start can't be read")
}

pub fn Commission.is_met_by(self, plan: Plan) -> Bool {
  claim result == any garden: Perfect { garden.solved == survey(plan) and @wish.is_met_by(garden) }

  Perfect.of(survey(plan)) is some(garden) and @wish.is_met_by(garden)
}
