# Notes

## Open questions
- **What if the scan begins with blank pages?** They have to land somewhere, in order, and yet may
  not start a document. They're put in front of the first printed page, in its document. A scan with
  nothing but blank pages gives one document.
- **When are two account numbers "clearly" different?** Here, when misreading can't explain the
  difference. So 20417733 and 20417734 are, and 20417733 and 20417738 aren't, since a 3 looks like an 8.
- **How are pages told apart in the input?** By form feeds, which is what Tesseract and pdftotext write.

## Rules that must always hold
1. Every page that I scanned is in exactly one document, unchanged and in scanning order.
2. No document has two pages whose headings show clearly different account numbers.
3. A blank back never starts a document.
4. If a boundary was a close call, I'm told to review it.
5. I'm told about each page that a document's counters show to be missing, and about none that's there.
6. I get each document a few pages after it ends, without waiting for the rest of the scan.
7. No file of mine is overwritten.
