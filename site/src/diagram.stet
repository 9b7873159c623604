// A small line drawing for each answer, as a field guide has beside its key.
import ./features { Feature, Question }

pub view Diagram(feature: Feature?) {
  <svg viewBox="0 0 48 48" aria-hidden="true">
    if feature is some(known) {
      <path class="body" d={body(known)}/>
      <path class="detail" d={detail(known)}/>
      <path class="fingers" d={fingers(known)}/>
    } else {
      <path class="detail" d="M16,17a8,8 0 1 1 12,7q-4,2 -4,7M24,38v1"/>
    }
  </svg>
}

// The hold. It's seen from the side for a grip, cut through for its back, and otherwise face on.
table body(feature: Feature) -> Str {
  :toe            => "M17,31h14l-3,10h-8Z"
  :two            => "M13,27h22l-3,14h-16Z"
  :four           => "M7,27h34l-3,14h-28Z"
  :eight          => "M1,27h46l-3,14h-40Z"
  :pinch or :open => "M17,42l2,-21q5,-4 10,0l2,21Z"
  :lip            => "M6,6v38q24,-4 26,-24q-2,-6 -7,-1q-4,11 -13,9q-4,-2 -6,-22Z"
  :edge           => "M6,6v38l22,-12v-9h-22Z"
  :slope          => "M6,12v32h28q-4,-26 -28,-32Z"
  :pocket         => "M6,4v40q22,0 24,-15h-13a5,5 0 0 1 0,-11h13q-2,-14 -24,-14Z"
  :small          => "M18,27a6,6 0 1 0 12,0a6,6 0 1 0 -12,0"
  :medium         => "M12,24a12,11 0 1 0 24,0a12,11 0 1 0 -24,0"
  :large          => "M2,20a22,16 0 1 0 44,0a22,16 0 1 0 -44,0"
  :long           => "M11,16h26a8,8 0 0 1 0,16h-26a8,8 0 0 1 0,-16Z"
  :wedge          => "M5,9h38l-19,32Z"
  :block          => "M8,9h32v30h-32Z"
  :solid          => "M4,36c2,-32 38,-32 40,0Z"
  :hollow         => "M4,36c2,-32 38,-32 40,0h-7c-2,-22 -24,-22 -26,0Z"
  else            => "M6,24a18,18 0 1 0 36,0a18,18 0 1 0 -36,0"
}

table detail(feature: Feature) -> Str {
  :bolt   => "M17,24l3.5,-6h7l3.5,6l-3.5,6h-7Z"
  :screws => "M13,24h6m-3,-3v6M29,24h6m-3,-3v6"
  :both   => "M12,24l3.5,-6h7l3.5,6l-3.5,6h-7ZM31,24h6m-3,-3v6"
  :gritty => "M17,15h.1M26,13h.1M33,19h.1M23,21h.1M13,24h.1M29,27h.1M19,29h.1M35,29h.1M25,35h.1"
  :slick  => "M17,15h.1M25,13h.1M20,21h.1M12,24h.1M19,35l17,-17M28,35l7,-7"
  :wooden => "M12,17q6,-4 12,-1t12,0M9,25q8,-4 15,-1t15,0M13,33q6,-4 11,-1t11,0"
  else    => ""
}

table fingers(feature: Feature) -> Str {
  :toe    => "M22,27l21,-2v-15h-4v13l-8,1q7,-4 8,-10"
  :two    => "M20,11v18M28,9v20"
  :four   => "M13.5,13v16M20.5,8v21M27.5,10v19M34.5,16v13"
  :eight  => "M7,15v14M12.5,10v19M18,13v16M30,13v16M35.5,10v19M41,15v14"
  :pinch  => "M13,32q-6,-24 11,-24t11,24"
  :open   => "M13,32q-6,-24 11,-24h14"
  :lip    => "M16,23q2,-14 14,-13q8,1 13,14"
  :edge   => "M14,18l14,-8q8,2 14,16"
  :slope  => "M15,10q17,6 24,26"
  :pocket => "M19,23.5h15q6,1 10,10"
  :small  => "M31,19a11,11 0 1 0 -7,19h16"
  :medium => "M7,28q3,12 17,12t17,-12"
  :large  => "M11,39q13,5 26,0"
  else    => ""
}

test "the answers to one question all look different" (question: Question) {
  drawings = question.answers().map(it => "{body(it)} {detail(it)} {fingers(it)}")
  expect Set.of(drawings).size == drawings.size
}
