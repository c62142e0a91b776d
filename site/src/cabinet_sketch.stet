// A small drawing of a cabinet, so that its proportions can be seen at a glance.
import ../../share/inches { Inches }
import ../../share/template { CabinetSize }

pub view CabinetSketch(size: CabinetSize) {
  (width, height) = (Int(size.width), Int(size.height))
  slant = Int(size.depth) * 2 / 5  // The depth is foreshortened, and runs up and to the right.

  <svg class="sketch" viewBox="0 0 {width + slant} {height + slant}" aria-hidden="true">
    <polygon class="top" points="0,{slant} {slant},0 {width + slant},0 {width},{slant}"/>
    <polygon
      class="side"
      points="{width},{slant} {width + slant},0 {width + slant},{height} {width},{height + slant}"
    />
    <rect class="front" y={slant} width={width} height={height}/>
  </svg>
}

// A loose panel is drawn flat, and standing up.
pub view PanelSketch(length: Inches, width: Inches) {
  <svg class="sketch" viewBox="0 0 {Int(width)} {Int(length)}" aria-hidden="true">
    <rect class="front" width={Int(width)} height={Int(length)}/>
  </svg>
}

// Each line of a job has a number and a tint, which its panels have in the drawings too.
pub view ItemNumber(position: Size) {
  <span class="item-number" style.background-color="hsl({hue_of(position)} 44% 80%)">
    "{position + 1}"
  </span>
}

// Steps of this size keep neighbors' tints far apart.
pub fn hue_of(position: Size) -> Int { (36 + position * 137) % 360 }
