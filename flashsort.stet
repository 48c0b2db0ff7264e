// Sorts a book list on simulated flash, by whichever plan is estimated to take the least energy.

pub module

import ./src/books
import ./src/flash as storage

pub type Flash = storage.Flash
pub type Count = storage.Count
pub type Positive = storage.Positive

pub type Layout = books.Layout
pub type BookList = books.BookList
pub type BookCount = books.BookCount
pub type StoreError = books.StoreError
pub type NotOnFlash = books.NotOnFlash
