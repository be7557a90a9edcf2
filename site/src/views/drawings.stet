// The giant's doodles of his things.
import ../diary/cast { Possession }
import ../diary/ledger { Good }

// Both paths fit a square of 32. The body is tinted, and the details are only ink.
pub data Sketch { body: Literal, details: Literal }

pub view Doodle(sketch: Sketch, ...svg) {
  <svg class="doodle" viewBox="0 0 32 32" aria-hidden="true" ...>
    <path class="body" d={sketch.body}/>
    <path d={sketch.details}/>
  </svg>
}

pub view PossessionDoodle(possession: Possession) {
  <Doodle sketch={of_possession(possession)} class="ink-{possession.name}"/>
}

pub view GoodDoodle(good: Good) { <Doodle sketch={of_good(good)}/> }

fn of_possession(possession: Possession) -> Sketch {
  match possession {
    :kettle => Sketch {
      body: "M9 28Q7 25 7.5 22Q4 20 2 13L5 12Q6 16 9 17Q12 12 18 12Q29 13 29 23Q29 26 27 28Z",
      details: "M11 14Q10 3 18 3Q26 3 25 14M18 12V9M13 17Q18 19 23 17",
    }
    :spoon => Sketch {
      body: "M17 13Q15 8 20 4Q26 1 29 3Q31 7 27 12Q23 17 19 15L6 29Q2 30 3 26Z",
      details: "M21 9Q22 6 25 6",
    }
    :pipe => Sketch {
      body: "M19 13H29V21Q29 28 22 28Q16 28 12 21Q9 15 2 15V12Q11 11 15 18Q17 21 19 21Z",
      details: "M19 16H29M24 10Q21 8 24 6Q27 4 24 2",
    }
    :fiddle => Sketch {
      body: "M14 10Q22 10 20 16Q16 18.5 20 21Q26 30 14 30Q2 30 8 21Q12 18.5 8 16Q6 10 14 10Z",
      details: "M14 25V2M12 4H16M11 25H17M29 4L26 30",
    }
    :nightcap => Sketch {
      body: "M3 28V23H4Q6 4 17 4Q26 5 27 17Q23 12 20 12Q20 18 22 23H23V28Z",
      details: "M4 23H22M7 15L20 18M11 8L20 12M27 17a2.5 2.5 0 1 0 .1 0",
    }
    :boot => Sketch {
      body: "M5 3H18V16Q21 19 26 20Q30 21 30 28H15L12 26V28H5Q4 20 6 16Z",
      details: "M5 7H18M14 11H18M14 15H18M5 24H30",
    }
    :trunk => Sketch {
      body: "M3 27V14Q3 6 10 6H22Q29 6 29 14V27Z",
      details: "M3 15H13M19 15H29M13 13H19V20H13ZM8 7V27M24 7V27",
    }
    :bathtub => Sketch {
      body: "M2 15H30L28 18Q28 26 21 26H11Q4 26 4 18Z",
      details: "M9 26L7 29M23 26L25 29M6 15V7Q6 3 10 3Q13 3 13 7M20 9a2 2 0 1 0 .1 0M25 6a1 1 0 1 0 .1 0",
    }
  }
}

fn of_good(good: Good) -> Sketch {
  match good {
    :sheep => Sketch {
      body: "M10 11Q12 6 17 9Q22 6 25 10Q31 11 29 17Q30 23 24 22Q19 25 16 22Q9 24 9 18Z",
      details: "M10 11Q3 9 2 17Q5 20 9 16M13 23V28M23 23V28M8 10L6 7",
    }
    :cheese => Sketch {
      body: "M3 16L20 6Q28 8 29 14V26H3Z",
      details: "M3 16L29 14M10 19a2 2 0 1 0 .1 0M21 18a1.5 1.5 0 1 0 .1 0",
    }
    :turnip => Sketch {
      body: "M16 11Q26 11 25 19Q24 24 18 26L16 30L14 26Q8 24 7 19Q6 11 16 11Z",
      details: "M16 11V2M15 11Q13 5 9 4M17 11Q19 5 23 4M11 18H15",
    }
    :ale => Sketch {
      body: "M9 4H23Q29 16 23 28H9Q3 16 9 4Z",
      details: "M7 10H25M7 22H25M14 10Q13 16 14 22M19 10Q20 16 19 22",
    }
    :boulder => Sketch {
      body: "M3 26L5 15L13 7L23 9L29 19L28 26Z",
      details: "M13 7L15 15L23 18M15 15L10 21",
    }
  }
}
