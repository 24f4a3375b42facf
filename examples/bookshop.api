/// Find books, and order them.
service "Bookshop" at "https://api.bookshop.example/v1"

/// Lists books, newest first.
operation listBooks GET "/books" {
  query genre?: list of Genre
  query limit?: int(1..100) e.g. 20
  response 200: list(..100) of Book
}

/// Finds the books that match a filter.
operation searchBooks POST "/books/search" {
  request: Filter
  response 200: list of Book
}

/// Opens an account.
operation addCustomer POST "/customers" {
  request: Customer
  response 201: Customer
}

/// Changes some of a customer's details, and leaves the others as they are.
operation changeCustomer PATCH "/customers/{customer}" {
  path customer: uuid
  header Authorization: text e.g. "Bearer YOUR_TOKEN"
  request: patch of Customer
  response 200: Customer
}

/// Places an order for a customer.
operation placeOrder POST "/customers/{customer}/orders" {
  path customer: uuid
  header Authorization: text e.g. "Bearer YOUR_TOKEN"
  request: Order
  response 201: Order
  /// The payment was declined.
  response 402: { message: text e.g. "The card has expired." }
  /// There's no such customer.
  response 404
}

type Isbn = text(13..13) e.g. "9780441172719"

/// A book that the shop sells.
type Book = {
  isbn: Isbn
  title: text(1..200) e.g. "Dune"
  genres: list(1..3) of Genre
  published?: date e.g. "1965-08-01"
  sequel?: Book
  /// The mean of its readers' ratings.
  server rating?: number(1..5) e.g. 4.5
}

variant Genre { fiction, science, history }

/// A test on books. Filters can be combined to any depth.
variant Filter {
  all: list(2..) of Filter
  not: Filter
  genre: Genre
  in_stock
}

/// Someone who has an account.
type Customer = {
  server id: uuid
  fixed login: text(3..30) e.g. "ann"
  client password: text(12..) e.g. "correct horse battery"
  /// What to recommend, or null for no recommendations.
  favorite_genre: nullable Genre
  /// Use favorite_genre instead.
  deprecated interests?: text
}

/// Some books, and how they're paid for.
type Order = {
  server id: uuid
  lines: list(1..50) of {
    isbn: Isbn
    quantity: int(1..99)
    server cents: int(0..) e.g. 1099
  }
  payment: Payment
  /// Where to send the receipt.
  receipt_to?: email
  server placed_at: timestamp
}

variant Payment by method {
  card: { token: text, server last_digits: text(4..4) e.g. "4242" }
  /// The voucher pays what it can.
  voucher: { code: text(8..12) e.g. "SPRING25", rest: Payment }
  on_delivery
}
