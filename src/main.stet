import ./day

fn main() {
  Console.print("a day has {day.Columns { span: 60 }.count()} columns")
}
