// Takes a bank's file from being chosen to being imported. Its rows aren't saved until the end.
import icons { Icon }
import uploads
import widgets/toasts
import ../../share/bank { Choices }
import ../../src/imports
import ../../src/pairing { Home }
import ./bank_cells { clipped }
import ./bank_file { BankFile, FileRow, Positions }
import ./import_choices { ChoiceFields }
import ./import_preview { Preview, PreviewRow, PreviewTable }
import ./words { cash }

pub data OpenedFile { name: Text, contents: BankFile, last_choices: Choices? }

pub view ImportButton(on.open: OpenedFile) {
  var refusal = ""

  action open(file: File) {
    restart if running

    @refusal = ""
    contents = await read(file) catch problem {
      @refusal = problem.reason
      return
    }

    last_choices = await Server.imports.last_choices()
    await on.open(OpenedFile { name: Files.name(file), contents, last_choices })
  }

  <div class="row">
    <uploads.FileButton
      accept=".csv,text/csv"
      multiple={false}
      on.files={for file in value { open(file) }}
    >
      <Icon name={icons.upload}/>"Import a statement"
    </uploads.FileButton>
    <small class="muted">"Your bank's CSV file, of up to 1,000 rows and 1 MB."</small>
  </div>
  if not @refusal.is_empty() { <p class="alert danger" role="alert">{@refusal}</p> }
}

fn read(file: File) -> BankFile {
  bank_file.check_size(Files.size(file))  // so that a huge one isn't loaded
  bytes = await Files.read_bytes(file)
    else fail bank_file.Refusal { reason: "That file couldn't be read." }
  BankFile.read(bytes)
}

pub view ImportBankFile(home: Home, file: OpenedFile, on.close) {
  var choices: Choices? = none
  var preview = Preview {}
  var notice = ""
  var is_sending = false
  live ticked = @preview.ticked()

  action show_rows() {
    restart if running

    @preview = Preview {}
    chosen = @choices else return
    at = Positions {
      date: chosen.date.position,
      description: chosen.description.position,
      amount: chosen.amount.position,
    }

    readings = file.contents.rows.map(
      row => (as_written(row, at), file.contents.reading(row, at, chosen.formats))
    )
    spending = readings.filter_map(((_, reading)) => if reading is :spending(row) {
      some(copy row)
    } else {
      none
    })

    standings = await Server.imports.preview(spending)
    @preview = Preview.of(home, readings, standings)
    await Server.imports.remember(chosen)
  }

  fn confirm() {
    done = "{@ticked.size.with_noun("purchase is", "purchases are")} saved privately."
    @notice = ""
    @is_sending = true
    on_exit(() => @is_sending = false)
    await Server.imports.confirm(@ticked) catch refusal {
      if refusal.kind is not :invalid { fail refusal }
      @notice = refusal.message
      if refusal.code == "already_imported" { show_rows() }
      return
    }

    toasts.show(done, kind: :success)
    on.close()
  }

  <div class="stack import">
    <h2>"Import {file.name}"</h2>
    <ChoiceFields
      headings={file.contents.headings}
      last={file.last_choices}
      on.choose={
        @choices = value
        show_rows()
      }
    />
    <div class="row tick-bar pinned">
      if not @notice.is_empty() { <p class="alert danger" role="alert">{@notice}</p> }
      <p role="status">
        "{@ticked.size.with_commas()} ticked, {cash(home, @ticked.sum(it => it.row.price))}"
      </p>
      <div class="row end">
        <button disabled={@is_sending} on.click={on.close()}>"Cancel"</button>
        <button class="primary" disabled={@ticked.is_empty()} on.click={await confirm()}>
          "Add privately"
        </button>
      </div>
    </div>
    if @choices is none {
      <p class="empty">
        "Choose three different columns and how they're written, and you'll see each row here before any is saved."
      </p>
    } else if not @preview.rows.is_empty() {
      <PreviewTable preview={edit @preview}/>
    } else if show_rows.running {
      <p class="empty">"Reading the rows…"</p>
    } else {
      <button on.click={show_rows()}>"Try again"</button>
    }
  </div>
}

fn as_written(row: FileRow, at: Positions) -> PreviewRow {
  PreviewRow {
    line: row.line,
    description: clipped(row.cells.get(at.description) else ""),
    date: clipped(row.cells.get(at.date) else ""),
    amount: clipped(row.cells.get(at.amount) else ""),
  }
}
