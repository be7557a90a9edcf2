// The page's title, and the giant, who peers over the top of the map.
import icons { Icon }
import ../giant
import ../progress
import ../reading
import ./help { Help }

pub view Greeting() {
  var is_helping = false

  <header class="greeting">
    <div class="title">
      <h1>
        "The Giant’s Diary"
        if reading.book.seed != 1 { <small>" No. {reading.book.seed}"</small> }
      </h1>
      <button
        class="plain"
        aria-label="How to play"
        data-tip="How to play"
        on.click={@is_helping = true}
      >
        <Icon name={icons.info}/>
      </button>
    </div>
    <p id="speech" class="speech" role="status">{giant.remark}</p>
    <Face is_happy={progress.is_kettle_found}/>
  </header>
  if @is_helping { <Help on.close={@is_helping = false}/> }
}

view Face(is_happy: Bool) {
  <svg
    class="face"
    viewBox="0 0 130 150"
    role="img"
    aria-label={if is_happy { "The giant, beaming" } else { "The giant, worried" }}
  >
    <path class="coat" d="M0 152Q2 108 40 106H90Q128 108 130 152Z"/>
    <path class="skin" d="M24 56Q6 46 9 66Q12 82 26 80ZM106 56Q124 46 121 66Q118 82 104 80Z"/>
    <path class="skin" d="M21 76Q16 14 65 14Q114 14 109 76Q106 120 65 120Q24 120 21 76Z"/>
    <path
      class="hair"
      d="M22 58Q10 42 22 38Q20 28 32 28Q26 42 26 56ZM108 58Q120 42 108 38Q110 28 98 28Q104 42 104 56Z"
    />
    <path
      class="hair"
      d="M21 72Q28 92 46 88H84Q102 92 109 72Q118 98 108 112Q110 128 96 130Q92 144 78 141Q65 154 52 141Q38 144 34 130Q20 128 22 112Q12 98 21 72Z"
    />
    <path
      d="M50 27Q65 23 80 27M40 116Q42 124 47 128M90 116Q88 124 83 128M65 128V138"
      opacity="0.35"
    />
    if is_happy {
      <path d="M37 62Q45 52 53 62M77 62Q85 52 93 62" stroke-width="3"/>
      <path class="brows" d="M34 46Q44 38 55 43M96 46Q86 38 75 43"/>
      <path class="white" d="M46 101Q65 107 84 101Q80 119 65 119Q50 119 46 101Z"/>
    } else {
      for x in [45, 85] {
        <circle class="white" cx={x} cy="60" r="9"/>
        <circle class="dark-spot" cx={x + 3} cy="61" r="3"/>
      }
      <path class="brows" d="M32 49Q46 47 56 39M98 49Q84 47 74 39"/>
      <path class="dark-spot" d="M54 112Q65 101 76 112Q65 109 54 112Z"/>
    }
    <path class="nose" d="M59 60Q58 72 52 77Q46 94 65 95Q84 94 78 77Q72 72 71 60"/>
    // A sheep has been grazing on his head for some time.
    <path d="M68 10V15M75 10V15"/>
    <path class="white" d="M66 4Q69 0 72 2Q77 0 78 4Q82 8 77 11H67Q62 9 66 4Z" stroke-width="1"/>
    <ellipse class="nose" cx="63" cy="8" rx="2.5" ry="3.2" stroke-width="1"/>
  </svg>
}

// The giant as he's seen on the map.
pub view Figure() {
  <svg class="figure" class.walking={giant.send_to.running} viewBox="0 0 24 40" aria-hidden="true">
    <path d="M9 28V38H5M15 28V38H19M5 16L2 26M19 16L22 26" stroke-width="3"/>
    <path class="coat" d="M6 13H18L20 30H4Z"/>
    <circle class="skin" cx="12" cy="7" r="6"/>
    <path class="hair" d="M6 8Q12 12 18 8Q18 19 12 20Q6 19 6 8Z"/>
    <path d="M10 6V6.5M14 6V6.5"/>
  </svg>
}
