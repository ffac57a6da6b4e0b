import ./samples { witness }

fn order_after(moved: Str, before: Text?) -> Text {
  reordered([witness("a"), witness("b"), witness("c")], moved, before).map(it => it.id).join("")
}

expect order_after("c", "a") == "cab"
expect order_after("a", "c") == "bac"
expect order_after("a", none) == "bca"
expect order_after("a", "a") == "abc"
expect order_after("a", "gone") == "abc"
expect order_after("gone", "a") == "abc"
