import ./almanac { across_the_lane, over_the_fence, own_street, summers }
import ./building { Held }
import ./pieces { all_pieces, spots_of }

test "each summer's answer reads back from its code" {
  summer = summers[each(0..summers.size)]
  expect parse(write(summer, summer.answer)) == some((summer, summer.answer))
}

test "a code is refused if it's cut short, or its street is from another summer" {
  whole = write(over_the_fence, over_the_fence.answer)
  expect parse(whole.first_bytes(20)) is none
    and parse(write(over_the_fence, across_the_lane.answer)) is none
  expect parse(each("", "fence", "fence.", "fence.!")) is none
}

// People hold links like these, and saves with the same ids and sketches. Renaming or redesigning
// a summer would lose their streets, so don't rewrite a code to make this pass.
const sent_codes: List<Text> = [
  "fence.LnxHfFV8RnxQCj09PT09PT09PQoqfFN8QnwufH4",
  "plot.KnwufFB8S3x6Ci0gLSAtIC0gLQoufC58Rnx6fH4KPT09PT09PT09Cnp8QnxTfC58Kg",
  "lane.R3xVfCp8QnxTCj09Kz09PT09Kwp-fC58RnxQfFU",
  "hedges.KnxVfFV8UyNHCi0gLSAtICMgLQoufC58QnxGfFUKPT09PSs9PT09Cip8LnxQfEt8fg",
  "shortcut.RysufC58LitQCi0gLSAtIC0gLQoqfC58fnxTfCoKPT0rPT09Kz09ClUrLnxGfC58Qg",
  "fair.RyNGfFV8LnwqCi0gLSAtIC0gLQpCfEt8VXxTfC4KPT09PT09Kz09Cn58LnwufHp8UA",
  "grumps.VXxQfFV8QnxVCi0gIyAtIC0gLQpTfEd8fnxGK3QKPT09PT09Kz09Cip8S3xVfC58Kg",
  "glut.RysufEZ8KnxCfEcKLSArIC0gLSAtIC0KenwufEJ8U3xQI0YKPT0rPT09PT09PT0KL"
    + "nxQfFV8S3xLfHoKLSAtIC0gLSAtIC0KfnwufC58LnxHfCo",
  "free.LnxHfFV8eiMufCoKLSAtIC0gLSAtIC0KdHxTfEJ8LiMufC4KPT0rPSs9PT09PT0KV"
    + "St6fEd8VXxQfEYKLSAtIC0gLSAtIC0KfnxQfEZ8S3wufC4",
]

test "a link that has already been sent still opens, for every summer" {
  for code in sent_codes {
    (summer, street) = parse(code) else panic("a link has stopped working")
    expect write(summer, street) == code
  }

  expect summers.all(summer => sent_codes.any(code => code.starts_with("{summer.id}.")))
}

test "the free street can be filled with any one piece, and still reads back" {
  piece = all_pieces[each(0..all_pieces.size)]
  var street = copy own_street.kit.bare
  for spot in spots_of(street.grid) {
    own_street.kit.check_fit(piece, spot) catch _ { continue }
    street = own_street.kit.put(street, Held { piece }, spot)
  }

  expect street != own_street.kit.bare
    and parse(write(own_street, street)) == some((own_street, street))
}
