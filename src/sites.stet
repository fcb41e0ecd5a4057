// Says where in the lazy program each delay of its translation came from.
import ./places { Places, has_work }
import ./syntax { Expr, FunctionId, Program, Shape }

// A delay that's written: where its expression begins, the function that it's in, and what it's
// for.
pub data Site { offset: Size, function: FunctionId, purpose: Text }

type Finder {
  program: read Program,
  place_offsets: [Size],
  next_place: Size = 0,
  sites: List<Site> = [],
}

// Returns the site of each DelayId, given where the parser found the lazy program's places.
pub fn find(translation: Program, places: Places) -> List<Site> {
  var finder = Finder { program: translation, place_offsets: places.offsets }
  for id, function in translation.functions { finder.search(function.body, id) }
  if finder.next_place != places.offsets.size { panic("a translation keeps every place") }
  finder.sites
}

fn Finder.search(edit self, expr: Expr, function: FunctionId) {
  match expr {
    :bind(binder, value, body) => {
      @search_place(value, function, "let {binder.name}")
      @search(body, function)
    }
    :join(shape, first, second) => {
      (first_purpose, second_purpose) = purposes(shape)
      @search_place(first, function, first_purpose)
      @search_place(second, function, second_purpose)
    }
    :call(id, arguments) => {
      program = @program
      callee = program.functions[id]
      for position, argument in arguments {
        @search_place(
          argument,
          function,
          "argument {callee.parameters[position].name} of {callee.name}",
        )
      }
    }
    :delay(_) => panic("a translation only writes a delay at a place")
    else => expr.each_child((child, _) => @search(child, function))
  }
}

fn Finder.search_place(edit self, expr: Expr, function: FunctionId, purpose: Str) {
  if expr is :delay(work) {
    // A delay's id comes before those that are inside it, but its place comes after theirs.
    id = @sites.size
    @sites.push(Site { offset: 0, function, purpose })
    @search(work, function)
    @sites[id].offset = @place_offsets[@next_place]
  } else {
    @search(expr, function)
  }

  if has_work(expr) { @next_place += 1 }
}

table purposes(shape: Shape) -> (Str, Str) {
  :pair => ("first of a pair", "second of a pair")
  :cell => ("item of a list", "rest of a list")
}
