import ./heap { label, old_size }
import ./helpers { Recipe }
import ./sketch { sketch }

fn layout(heap: Heap) -> Text {
  heap.addresses().map(address => "{heap.name(address)}@{label(address)}").join(" ")
}

fn layout_after(heap: Heap, kind: Kind) -> Text { layout(collect(heap, kind).after) }

test "an empty heap has only a first and a last step" {
  expect collect(Heap.new(), each(Kind.all)).steps.map(step => step.event) == [:began, :ended]
}

test "a collection marks, then frees, then slides the survivors together" {
  collection = collect(sketch([0, 0, 0], 0, "1>A A>C"), :minor)
  expect collection.steps[3..].map(step => step.event)
    == [:freed(1), :kept(0, 0), :kept(2, 1), :ended]
  expect layout(collection.after) == "A@y1 C@y2"
}

test "an object is promoted by the second collection that it survives" {
  once = collect(sketch([0], 0, "1>A"), each(Kind.all)).after
  expect layout(once) == "A@y1"
  expect layout_after(once, each(Kind.all)) == "A@o1"
}

test "a dead old object keeps a young one until a full collection" {
  heap = sketch([0], 1, "B>A")
  expect layout_after(heap, :minor) == "A@y1 B@o1"
  expect layout_after(heap, :full) == ""
}

test "promotion waits while old space is full, and uses the room that a full collection makes" {
  heap = sketch([0, 1], old_size, "1>B 2>J")
  waiting = collect(heap, :minor).after
  expect waiting.name(0) == 'B' and layout_after(waiting, :minor) == layout(waiting)
  expect layout_after(waiting, :full) == "J@o1 B@o2"
}

// The model knows objects only by name, so it has no addresses to get wrong.
data ModelObject { name: Char, age: Int, links: List<Char?> }
data Model { roots: List<Char?>, young_space: List<ModelObject>, old_space: List<ModelObject> }

fn name_of(heap: Heap, pointer: Address?) -> Char? { heap.name(try pointer) }

fn model_of(heap: Heap) -> Model {
  var model = Model {
    roots: heap.roots.map(root => name_of(heap, root)),
    young_space: [],
    old_space: [],
  }

  for address, cell in heap.cells {
    object = cell else continue
    links = object.fields.map(field => name_of(heap, field))
    edit space = if address < 6 { model.young_space } else { model.old_space }
    space.push(ModelObject { name: object.name, age: object.age, links })
  }

  model
}

fn Model.collected(self, kind: Kind) -> Model {
  var alive = Set.of(@roots.filter_map(root => root))
  if kind is :minor { alive.extend(@old_space.map(object => object.name)) }
  for _ in 0..14 {
    for object in @young_space + @old_space {
      if alive.has(object.name) { alive.extend(object.links.filter_map(link => link)) }
    }
  }

  var after = Model {
    roots: @roots,
    young_space: [],
    old_space: @old_space.filter(object => alive.has(object.name)),
  }

  for object in @young_space.filter(object => alive.has(object.name)) {
    older = ModelObject { ..object, age: min(object.age + 1, 2) }
    edit space = if older.age == 2 and after.old_space.size < 8 {
      after.old_space
    } else {
      after.young_space
    }

    space.push(older)
  }

  after
}

test "collections agree with a model, and leave no gaps" (recipe: Recipe, kinds: [Kind; 3]) {
  var heap = recipe.heap(), model = model_of(heap)
  for kind in kinds {
    heap = collect(heap, kind).after
    model = model.collected(kind)
    expect model_of(heap) == model
    expect heap.addresses()
      .all(address => address < model.young_space.size or 6 <= address < 6 + model.old_space.size)
  }
}
