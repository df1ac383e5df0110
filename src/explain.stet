// Shows the tree of operators, and which operand drove their searches.
import unicode
import ./input { Input }
import ./operator { Operator }

type Table { inputs: [Input], rows: List<List<Text>> }

pub fn tree(root: Operator, inputs: [Input]) -> Text {
  var table = Table { inputs, rows: [["operator", "searches", "left drove", "right drove", ""]] }

  table.add(root, branch: "", indent: "")

  pages = inputs.sum(it => it.index.pages_read)
  unicode.format_table(table.rows, [:left, :right, :right, :right, :left])
    + "{root.total_seeks().with_noun("search", "searches")} in all, and "
    + "{pages.with_noun("index page", "index pages")} read"
}

// `branch` goes before the operator's own name, and `indent` before those of its operands.
fn Table.add(edit self, operator: Operator, branch: Str, indent: Str) {
  match operator.kind {
    :operand(at) => {
      Input { operand, index } = @inputs[at]
      @rows.push([branch + operand.source(), "{operator.seeks}", "", "", index.summary()])
    }
    :union(left, right) => {
      @rows.push(row(operator, "{branch}or"))
      @add_operands(left, right, indent)
    }
    :filter(filter) => {
      @rows.push(row(operator, branch + filter.condition.source()))
      @add_operands(filter.subjects, filter.partners, indent)
    }
  }
}

fn Table.add_operands(edit self, left: Operator, right: Operator, indent: Str) {
  @add(left, branch: "{indent}├─ ", indent: "{indent}│  ")
  @add(right, branch: "{indent}└─ ", indent: "{indent}   ")
}

fn row(operator: Operator, label: Str) -> List<Text> {
  note = if operator.saved is some(index) { "saved its {index.summary()}" } else { "" }
  [label, "{operator.seeks}", "{operator.driven_by_left}", "{operator.driven_by_right}", note]
}
