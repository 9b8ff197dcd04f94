// What a run is to read and write, and where.

// The things that a run can write, as messages call them.
pub type Output = report | picture | list | help

// What follows the report.
pub type Product = Output where it is :picture | :list

// A path is none where the run uses a standard stream, which may have been redirected to a file.
pub data Plan {
  input: Path?,   // or else standard input
  report: Path?,  // or else standard error
  out: Path?,     // the product's, or else standard output
  product: Product,
}
