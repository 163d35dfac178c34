// How each person's shoe looks in the mud. The paths are in SVG's notation, with the toe upward and
// the arch at the origin. No tread has dots, which could be taken for raindrops.
import ../rules/cast { Person }

pub data Sole { outline: Literal, tread: Literal }

pub table color_of(person: Person) -> Literal {
  :cook     => "#f1e8d5"
  :gardener => "#8fcf63"
  :colonel  => "#74b9f0"
  :heiress  => "#fb94bd"
  :groom    => "#f2c94c"
  :painter  => "#b49bfa"
}

pub table sole_of(person: Person) -> Sole {
  :cook     => clog
  :gardener => wellington
  :colonel  => brogue
  :heiress  => high_heel
  :groom    => riding_boot
  :painter  => plimsoll
}

const clog = Sole {
  outline: "M0-30C7-25 11-18 11-11S8-1 8 9C8 20-8 20-8 9C-8-1-11-4-11-11S-7-25 0-30Z",
  tread: "M0-25V-5M-4-21Q-7-13-5-5M4-21Q7-13 5-5M-3 6V13M3 6V13",
}

const wellington = Sole {
  outline: "M0-29C9-29 11-21 11-14S7-4 7 1S9 7 9 10C9 20-9 20-9 10C-9 7-7 6-7 1S-11-7-11-14S-9-29 0-29Z",
  tread: "M-7-19L0-24 7-19M-8-13L0-18 8-13M-7-7L0-12 7-7M-5 12L0 8 5 12",
}

const brogue = Sole {
  outline: "M-6-29H6Q11-20 10-11L7 0 8 5V15Q0 19-8 15V5L-7 0-10-11Q-11-20-6-29Z",
  tread: "M-5-24H5M-7-19H7M-7-14H7M-7-9H7M-5 7H5M-5 12H5",
}

const high_heel = Sole {
  outline: "M0-31C6-24 10-18 10-12S4-4 4 1V7Q7 8 7 12C7 19-7 19-7 12Q-7 8-4 7V1C-4-4-10-6-10-12S-6-24 0-31Z",
  tread: "M0-22L5-13 0-6-5-13ZM-4 8H4",
}

const riding_boot = Sole {
  outline: "M0-30C7-28 10-19 10-12S6-3 6 3H9V10C9 21-9 21-9 10V3H-6C-6-3-10-5-10-12S-7-28 0-30Z",
  tread: "M-5-7C-8-16-4-24 0-25C4-24 8-16 5-7M-5 6V10C-5 16 5 16 5 10V6",
}

const plimsoll = Sole {
  outline: "M0-29C8-29 10-20 10-14S7-4 7 2V10C7 20-7 20-7 10V2C-7-4-10-8-10-14S-8-29 0-29Z",
  tread: "M-5-24L7-12M5-24L-7-12M-7-17L4-6M7-17L-4-6M-4 6L4 14M4 6L-4 14",
}
