type FewBoxes = Int where 0 <= it < 5

test "the summaries agree with a plain list" (steps: List<(FewBoxes, Place)>) {
  var whereabouts = Whereabouts.new(5), model = List.filled(5, Place.unpacked)
  for (box, to) in steps {
    whereabouts.put(box, to)
    model[box] = to
    expect whereabouts.places == model
    for place in Place.all {
      expect whereabouts.count(place) == model.count(each => each == place)
      expect whereabouts.first(place) == model.find(place)
    }
  }
}
