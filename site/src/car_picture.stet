// A car from the side, in its own paint and roughly the shape of its time.
import messages { translate }
import ../../src/cars { Paint }

pub table color_of(paint: Paint) -> Literal {
  :turquoise => "#2bb8b3"
  :flamingo  => "#f47fa4"
  :cherry    => "#d2363c"
  :mango     => "#f6b21b"
  :lime      => "#8bbf3f"
  :cobalt    => "#3573d0"
  :violet    => "#9468c9"
  :cream     => "#e6d5a8"
}

pub fn paint_name(paint: Paint) -> Text {
  match paint {
    :turquoise => translate("Turquoise")
    :flamingo => translate("Flamingo")
    :cherry => translate("Cherry")
    :mango => translate("Mango")
    :lime => translate("Lime")
    :cobalt => translate("Cobalt")
    :violet => translate("Violet")
    :cream => translate("Cream")
  }
}

pub view CarPicture(year: Int, paint: Paint) {
  <svg class="car-picture" viewBox="0 0 120 46" aria-hidden="true">
    <g class="body" fill={color_of(paint)}>
      if year < 1955 { <RoundBody/> } else if year < 1963 { <FinnedBody/> } else { <SquareBody/> }
    </g>
    <path class="chrome" d="M3 34h8M109 34h8"/>
    for x in [29, 93] {
      <circle class="tire" cx={x} cy="36" r="8.5"/>
      <circle class="hub" cx={x} cy="36" r="4"/>
    }
  </svg>
}

view RoundBody() {
  <path d="M6 36C5 27 13 19 27 17C32 7 40 3 54 3C68 3 73 7 79 16C96 16 110 18 113 25Q115 30 114 36Z"/>
  <path class="glass" d="M34 17C37 10 42 7 52 7V17ZM55 7C65 7 69 10 73 17H55Z"/>
  <path class="seam" d="M14 35C15 21 40 19 45 35M74 35C78 22 100 20 112 27"/>
  <circle class="lamp" cx="111" cy="24" r="2.2"/>
}

view FinnedBody() {
  <path d="M7 36L3 14L30 19C36 10 41 7 50 7H66C72 7 76 12 81 19L110 20Q116 21 115 25L113 36Z"/>
  <path class="glass" d="M37 19C41 13 44 10 50 10H55V19ZM58 10H66C70 10 73 14 76 19H58Z"/>
  <path class="trim" d="M7 20L62 25H108V26H56L8 27Z"/>
  <circle class="lamp" cx="113" cy="24" r="2.2"/>
}

view SquareBody() {
  <path d="M7 36V21L29 19L37 5H73L83 19L113 21V36Z"/>
  <path class="glass" d="M34 19L40 8H54V19ZM57 8H71L78 19H57Z"/>
  <path class="trim" d="M8 24H112V25.2H8Z"/>
  <circle class="lamp" cx="112" cy="25" r="2.2"/>
}
