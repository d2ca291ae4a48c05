// The history and the geography, written out.
import fields
import extra/data_table { Column, Footer, Table, column }
import ../rules/eras { Contact }
import ../rules/explanation { Move }
import ../state/answer
import ../state/best
import ../state/desk
import ../state/playhead

// `age` is the time that a row's link shows on the map, and what its dates sort by.
data MoveRow { id: Text, age: Int, dates: Text, lineage: Text, route: Text, way: Text }
data ContactRow { id: Text, age: Int, dates: Text, lands: Text }

// A range sorts by its older end.
data AncestorRow {
  id: Text,
  age: Int,
  ancestor: Text,
  homes: Text,
  oldest: Int?,
  range: Text,
  best_homes: Text,
}

MoveRow is fields.Fields
AncestorRow is fields.Fields
ContactRow is fields.Fields

view TimeLink(age: Int, text: Str) {
  <button class="link" on.click={playhead.go_to(age)}>{text}</button>
}

fn move_row(move: Move) -> MoveRow {
  MoveRow {
    id: "{move.node}@{move.age}",
    age: move.age,
    dates: desk.scale.range_label(move.oldest, move.youngest),
    lineage: desk.family.title(move.node),
    route: "{desk.lands[move.from].name} → {desk.lands[move.to].name}",
    way: if move.is_crossing { "By sea" } else { "Over land" },
  }
}

pub view MovesTable() {
  live rows = answer.moves.sorted_by(move => not move.is_crossing).map(move => move_row(move))
  live columns = [
    column("way", "Way"), column("lineage", "Lineage"), column("route", "Route"),
    column("age", "When"),
  ]
  live table = data_table.table(@rows, row => row.id, @columns)

  <Table table={@table} label="Moves" empty="No lineage moves between lands.">
    view cell(row, field) {
      match field {
        "age" => <TimeLink age={row.age} text={row.dates}/>
        "way" => <span class.by-sea={row.way == "By sea"}>{row.way}</span>
        else => "{@table.cell_text(row, field)}"
      }
    }
  </Table>
  if @table.page_count > 1 { <Footer table={@table}/> }
}

fn ancestor_row(id: Size) -> AncestorRow {
  range = desk.family.nodes[id].range
  AncestorRow {
    id: "{id}",
    age: desk.family.nodes[id].age,
    ancestor: desk.family.title(id),
    homes: answer.home_names(id),
    oldest: range.map(it => Int(it.oldest)),
    range: range.map(it => desk.scale.range_label(it.oldest, it.youngest)) else "",
    best_homes: if best.prospect is none { "…" } else { best.home_names(id) },
  }
}

fn ancestor_columns() -> List<Column> {
  var columns: List<Column> = [
    column("ancestor", "Ancestor"), column("age", "Splits"), column("homes", "Possible homes"),
  ]
  if best.is_wanted {
    columns.extend([column("oldest", "Range"), column("best_homes", "Best-case homes")])
  }

  columns
}

pub view AncestorsTable() {
  live rows = desk.family.forks().map(id => ancestor_row(id))
  live columns = ancestor_columns()
  live table = data_table.table(@rows, row => row.id, @columns, default_sort: "-age")

  <Table table={@table} label="Ancestors" class.is-crowded={best.is_wanted}>
    view cell(row, field) {
      match field {
        "age" => <TimeLink age={row.age} text={desk.scale.label(row.age)}/>
        "oldest" => <span class="dates">{row.range}</span>
        else => "{@table.cell_text(row, field)}"
      }
    }
  </Table>
  if @table.page_count > 1 { <Footer table={@table}/> }
}

// A row for each unbroken time that two lands touch, which starts from its last step.
fn contact_rows() -> List<ContactRow> {
  var rows = List<ContactRow>()
  for age, era in desk.eras {
    for contact in era.contacts {
      if age == 0 or not desk.eras[age - 1].contacts.has(contact) {
        rows.push(contact_row(contact, age))
      }
    }
  }

  rows
}

fn contact_row(contact: Contact, youngest: Int) -> ContactRow {
  later = desk.eras[youngest..]
  steps = later.find_where(era => not era.contacts.has(contact)) else later.size
  ContactRow {
    id: "{contact.first}+{contact.second}@{youngest}",
    age: youngest,
    dates: desk.scale.range_label(youngest + steps - 1, youngest),
    lands: "{desk.lands[contact.first].name} and {desk.lands[contact.second].name}",
  }
}

pub view ContactsTable() {
  live rows = contact_rows()
  live columns = [column("lands", "Lands"), column("age", "Touching")]
  live table = data_table.table(@rows, row => row.id, @columns, default_sort: "-age")

  <Table table={@table} label="Contacts" empty="No two lands ever touch.">
    view cell(row, field) {
      if field == "age" { <TimeLink age={row.age} text={row.dates}/> } else { {row.lands} }
    }
  </Table>
  if @table.page_count > 1 { <Footer table={@table}/> }
}
