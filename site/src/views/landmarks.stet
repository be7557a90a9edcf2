// Where each site is on the map, and how it's drawn.
import ../hunt/sites { Site }
import ./drawings { Sketch }

pub const map_width = 360.0
pub const map_height = 236.0

pub data Point { x: F64, y: F64 }

pub fn position(site: Site) -> Point {
  (x, y) = match site {
    :home => (190.0, 98.0)
    :house(:ogg) => (38.0, 194.0)
    :house(:witch) => (124.0, 198.0)
    :house(:ferryman) => (200.0, 170.0)
    :house(:troll) => (114.0, 88.0)
    :house(:abbess) => (312.0, 58.0)
    :house(:dragon) => (152.0, 26.0)
    :wild(:wood) => (36.0, 92.0)
    :wild(:mere) => (82.0, 144.0)
    :wild(:crag) => (58.0, 28.0)
    :wild(:caves) => (240.0, 30.0)
    :wild(:stones) => (274.0, 114.0)
    :wild(:sands) => (282.0, 176.0)
  }

  Point { x, y }
}

pub fn sketch(site: Site) -> Sketch {
  match site {
    :home => Sketch {
      body: "M5 30V16H1L16 3L22 8V3H26V12L31 16H27V30Z",
      details: "M12 30V20Q16 13 20 20V30M5 16H11M21 16H27",
    }
    :house(:ogg) => Sketch {
      body: "M6 30L7 19L3 20L13 8L30 17L26 18L27 30Z",
      details: "M13 30L14 21L20 22V30M21 12L24 6M10 16L15 14",
    }
    :house(:witch) => Sketch {
      body: "M9 23V15H4Q13 11 15 2L21 4L18 5Q20 12 28 15H23V23Z",
      details: "M9 15H23M12 23L10 30H7M20 23L22 30H25M16 18V20",
    }
    :house(:ferryman) => Sketch {
      body: "M2 22H30Q27 29 21 29H11Q5 29 2 22ZM16 4Q25 10 26 18H16Z",
      details: "M16 2V22",
    }
    :house(:troll) => Sketch {
      body: "M1 28V16Q16 6 31 16V28H24Q24 18 16 18Q8 18 8 28Z",
      details: "M14 24V24.5M18 24V24.5M6 13V10M16 11V8M26 13V10",
    }
    :house(:abbess) => Sketch {
      body: "M4 30V14L10 6L16 14V17H26L30 22V30Z",
      details: "M10 6V1M8 3H12M16 17V30M8 30V25Q10 22 12 25V30M16 22H30M10 15V18",
    }
    :house(:dragon) => Sketch {
      body: "M2 11L8 6L12 3V7Q15 12 13 19L21 7L27 17L21 21Q28 26 31 20Q30 30 16 29Q6 29 8 13Z",
      details: "M8 9V9.5M21 7L18 21",
    }
    :wild(:wood) => Sketch {
      body: "M1 25L6 17H3L10 4L17 17H14L18 25ZM19 26L22 19H20L25 10L30 19H28L31 26Z",
      details: "M10 25V30M25 26V30",
    }
    :wild(:mere) => Sketch {
      body: "M1 23Q2 16 13 17Q20 14 27 18Q34 23 26 28Q18 30 10 29Q2 28 1 23Z",
      details: "M9 23Q12 20 15 23T22 23M5 17L4 8M8 16L9 10",
    }
    :wild(:crag) => Sketch {
      body: "M1 30L13 2L20 18L24 12L31 30Z",
      details: "M9 12L12 15L14 11L17 12M20 18L17 24",
    }
    :wild(:caves) => Sketch {
      body: "M1 30L5 16L13 8L22 10L28 18L31 30H22Q22 18 16 18Q10 18 10 30Z",
      details: "M14 19L15 23L17 19",
    }
    :wild(:stones) => Sketch {
      body: "M3 30L4 15H2V10H21V15H19L20 30H14V15H9V30ZM25 30V19L29 17L31 30Z",
      details: "M4 15H19",
    }
    :wild(:sands) => Sketch {
      body: "M1 29Q9 17 17 25Q24 20 31 29Z",
      details: "M5 10Q9 6 11 11Q13 6 17 9M19 15Q22 12 24 16Q26 12 29 14",
    }
  }
}

pub view Landscape() {
  <path class="meadow" d="M0 66Q50 48 74 84T40 128Q130 118 160 190T70 236H0Z"/>
  <path class="meadow" d="M160 70Q230 48 290 84T250 146Q150 150 160 70Z"/>
  <path
    class="hills"
    d="M92 26q8-12 16 0m-6 8q8-12 16 0M192 24q8-12 16 0M274 22q8-12 16 0m-2 4q8-12 16 0M232 80q6-9 12 0M14 150q6-9 12 0M170 216v-6m4 6v-8m4 8v-5M76 204v-6m4 6v-8"
  />
  <path class="river" d="M72 44Q108 56 114 94T152 146Q190 156 202 184T240 228"/>
  <path class="sea" d="M364-4H346Q334 30 348 70T330 140Q336 200 280 216Q220 216 204 240H364Z"/>
  <path class="waves" d="M318 216q4-4 8 0t8 0M340 176q4-4 8 0t8 0M270 229q4-4 8 0t8 0"/>
}
