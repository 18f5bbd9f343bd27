// Bookings as earlier builds saved them, which have to stay readable.
import codec

// The log that the last version without fallbacks wrote for `BOOK v T1 20 LHR SFO`, less the zeros
// at its end. The bag is on BA1 and AA5.
pub fn log_without_fallbacks() -> List<u8> {
  from_rows([
    "0a323138343231333439362031200a0a3332353339383238373720313520c1ac4b86412f894b64bc22bd19ce3d",
    "f1a202890261fb4a83b8155b28766b434c48521be070340243424131434a464b83b8155b28766b434a464b1bc0",
    "723402434141354353464f1bb37034024254311b2874340219204ee00a0a313533303333333937203d3131390a",
  ])
}

// The same from the last version without receipts, for `BOOK k T1 20 LHR JFK`. The bag is on BA1,
// with a fallback of BA3.
pub fn log_without_receipts() -> List<u8> {
  from_rows([
    "0a323138343231333439362031200a0a3234313630373633333720313520c1ac4b87412f894b64bc22bd19ce3d",
    "f1c7f5a102890261fb4a83b8155b28766b434c48521be070340243424131434a464b1bb37034024254311b8472",
    "340219204ee082ef28d8c784412f894b22bd3df1a102890261fb4a83b8155b28766b434c48521b587134024342",
    "4133434a464b1b2b7134021bfc723402e0585a53454e44204a464b204c4f41442d425920323034302d30352d30",
    "315430393a31355afb4a464c4947485420424133204c485220323034302d30352d30315431303a30305a204a46",
    "4b20323034302d30352d30315431373a30305afb4a0a0a333038333836383930203d3234370a",
  ])
}

// The same in the present form, for `BOOK a T1 20 LHR JFK`, `BOOK b T2 20 LHR JFK` and
// `MISSED c T1` with the scenes' `scarce_flights`. Both bags are on BA3.
pub fn log_with_receipts() -> List<u8> {
  from_rows([
    "0a323138343231333439362031200a0a3238323136393230393320313520c1ac4b88412f894ba55864bc22bd19",
    "ce3df1c7f5a102890261fb4a83b8155b28766b434c48521be070340243424131434a464b1bb370340283b43fd8",
    "5d3df658c95245504c592061fb4a53454e44204a464b204c4f41442d425920323034302d30352d30315430373a",
    "31355afb4a464c4947485420424131204c485220323034302d30352d30315430383a30305a204a464b20323034",
    "302d30352d30315431353a30305afb4a46414c4c4241434b2053454e44204a464b204c4f41442d425920323034",
    "302d30352d30315430393a31355afb4a464c4947485420424133204c485220323034302d30352d30315431303a",
    "30305a204a464b20323034302d30352d30315431373a30305afb4a454e44fb4a416164425431423230434c4852",
    "434a464b4254311b8472340219204ee082ef28d8c784412f894b22bd3df1a102890261fb4a83b8155b28766b43",
    "4c48521b5871340243424133434a464b1b2b7134021bfc723402e0585a53454e44204a464b204c4f41442d4259",
    "20323034302d30352d30315430393a31355afb4a464c4947485420424133204c485220323034302d30352d3031",
    "5431303a30305a204a464b20323034302d30352d30315431373a30305afb4a0a0a313639373739393436382034",
    "383220c1ac4b88412f894ba55864bc22bd19ce3df1c7f5a102890261fb4a83b8155b28766b434c48521b587134",
    "0243424133434a464b1b2b71340283b43fd85d3df658785245504c592062fb4a53454e44204a464b204c4f4144",
    "2d425920323034302d30352d30315430393a31355afb4a464c4947485420424133204c485220323034302d3035",
    "2d30315431303a30305a204a464b20323034302d30352d30315431373a30305afb4a46414c4c4241434b204e4f",
    "2d524f555445fb4a454e44fb4a416264425432423230434c4852434a464b4254321bfc72340219204ee0e00a0a",
    "343135373336353632322037313920c1ac4b88412f894ba55864bc22bd19ce3df1c7f5a102890261fb4a83b815",
    "5b28766b434c48521b5871340243424133434a464b1b2b71340283b43fd85d3df658c95245504c592061fb4a53",
    "454e44204a464b204c4f41442d425920323034302d30352d30315430373a31355afb4a464c4947485420424131",
    "204c485220323034302d30352d30315430383a30305a204a464b20323034302d30352d30315431353a30305afb",
    "4a46414c4c4241434b2053454e44204a464b204c4f41442d425920323034302d30352d30315430393a31355afb",
    "4a464c4947485420424133204c485220323034302d30352d30315431303a30305a204a464b20323034302d3035",
    "2d30315431373a30305afb4a454e44fb4a416164425431423230434c4852434a464b4254311bfc72340219204e",
    "e082ef28d8c784412f894b22bd3df1a102890261fb4a83b8155b28766b434c48521b5871340243424133434a46",
    "4b1b2b7134021bfc723402e0585a53454e44204a464b204c4f41442d425920323034302d30352d30315430393a",
    "31355afb4a464c4947485420424133204c485220323034302d30352d30315431303a30305a204a464b20323034",
    "302d30352d30315431373a30305afb4a0a0a353732323335363939203d313138370a",
  ])
}

fn from_rows(rows: [Str]) -> List<u8> { codec.from_hex(rows.join("")) else panic("that's hex") }

// The second file of each of those folders.
pub const unused_log: Text = "\n{"-".repeat(62)}\n"
