import ./picture/soles { color_of, sole_of }
import ./rules/cast { Person }

// A small picture of someone's sole.
pub view Shoe(person: Person) {
  <svg class="shoe" viewBox="-14 -33 28 54" width="19" height="36" aria-hidden="true">
    <path d={sole_of(person).outline} fill={color_of(person)} stroke="#2b2017" stroke-width="2"/>
    <path d={sole_of(person).tread} fill="none" stroke="#2b201799" stroke-width="1.6"/>
  </svg>
}
