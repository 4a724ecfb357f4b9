{
  "deps/extra/data_table/data_table.Say.table_search: Search": "Buscar",
  "deps/extra/data_table/data_table.Say.table_filter: Filter by {column}": "Filtrar por {column}",
  "deps/extra/data_table/data_table.Say.table_filter_in_use: Filter by {column} ({count, number})": "Filtrar por {column} ({count, number})",
  "deps/extra/data_table/data_table.Say.table_yes: Yes": "Sí",
  "deps/extra/data_table/data_table.Say.table_no: No": "No",
  "deps/extra/data_table/data_table.Say.table_number: {n, number}": "{n, number}",
  "deps/extra/data_table/data_table.Say.table_reset: Reset": "Restablecer",
  "deps/extra/data_table/data_table.Say.table_columns: Columns": "Columnas",
  "deps/extra/data_table/data_table.Say.table_resize: Resize {column}": "Cambiar el ancho de {column}",
  "deps/extra/data_table/data_table.Say.table_sort: Sort by": "Ordenar por",
  "deps/extra/data_table/data_table.Say.table_unsorted: Default order": "Orden habitual",
  "deps/extra/data_table/data_table.Say.table_ascending: {column}, ascending": "{column}, ascendente",
  "deps/extra/data_table/data_table.Say.table_descending: {column}, descending": "{column}, descendente",
  "deps/extra/data_table/data_table.Say.table_sort_rank: {column}, sort {rank, number}": "{column}, criterio {rank, number}",
  "deps/extra/data_table/data_table.Say.table_blank: (blank)": "(en blanco)",
  "deps/extra/data_table/data_table.Say.table_loading: Loading…": "Cargando…",
  "deps/extra/data_table/data_table.Say.table_no_rows: Nothing here yet": "Aún no hay nada",
  "deps/extra/data_table/data_table.Say.table_no_matches: No results": "Sin resultados",
  "deps/extra/data_table/data_table.Say.table_no_matches_hint: Try other words, or fewer filters.": "Pruebe con otras palabras o con menos filtros.",
  "deps/extra/data_table/data_table.Say.table_clear_filters: Clear filters": "Quitar los filtros",
  "deps/extra/data_table/data_table.Say.table_select_row: Select {row}": "Seleccionar {row}",
  "deps/extra/data_table/data_table.Say.table_select_page: Select all rows shown": "Seleccionar todas las filas visibles",
  "deps/extra/data_table/data_table.Say.table_select_all: Select all {total, number}": "Seleccionar las {total, number}",
  "deps/extra/data_table/data_table.Say.table_selected: {count, number} of {total, number} selected": "{count, number} de {total, number} seleccionadas",
  "deps/extra/data_table/data_table.Say.table_clear_selection: Clear selection": "Quitar la selección",
  "deps/extra/data_table/data_table.Say.table_showing: {first, number}–{last, number} of {total, number}": "{first, number}–{last, number} de {total, number}",
  "deps/extra/data_table/data_table.Say.table_page_size: Rows per page": "Filas por página",
  "deps/extra/data_table/pagination.Say.pagination_pages: Pages": "Páginas",
  "deps/extra/data_table/pagination.Say.pagination_page: Page {page, number}": "Página {page, number}",
  "deps/extra/data_table/pagination.Say.pagination_number: {page, number}": "{page, number}",
  "deps/extra/data_table/pagination.Say.pagination_previous: Previous page": "Página anterior",
  "deps/extra/data_table/pagination.Say.pagination_next: Next page": "Página siguiente",
  "deps/extra/zoomable/buttons.Say.zoom_in: Zoom in": "Acercar",
  "deps/extra/zoomable/buttons.Say.zoom_out: Zoom out": "Alejar",
  "deps/extra/zoomable/buttons.Say.zoom_fit: Show all": "Ver todo",
  "site/src/board_screen.Say.reported: {reported} of {herds, plural, one {# herd} other {# herds}} counted": "{reported} de {herds, plural, one {# rebaño contado} other {# rebaños contados}}",
  "site/src/count_card.Say.counted: {counted, number} of {expected, number} counted at {pasture}": "{counted, number} de {expected, number} contadas en {pasture}",
  "site/src/count_card.Say.sent_by: Sent by {name}, {time}": "Enviado por {name}, {time}",
  "site/src/count_form.Say.expected: {heads, number} expected": "De {heads, number}",
  "site/src/evening_map.Say.more: and {herds, number} more": "y {herds, number} más",
  "site/src/findings.Say.not_reported: No count from {names}": "Falta el conteo de {names}",
  "site/src/fleece_views.Say.short: {animals, number} short": "{animals, plural, one {Falta #} other {Faltan #}}",
  "site/src/fleece_views.Say.over: {animals, number} over": "{animals, plural, one {Sobra #} other {Sobran #}}",
  "site/src/fleece_views.Say.animals: {count, number} {color, select, white {white} fawn {fawn} brown {brown} gray {gray} black {black} other {spotted}}": "{count, plural, one {# {color, select, white {blanca} fawn {color vicuña} brown {café} gray {gris} black {negra} other {manchada}}} other {# {color, select, white {blancas} fawn {color vicuña} brown {cafés} gray {grises} black {negras} other {manchadas}}}}",
  "site/src/herd_form.Say.waiting: These numbers are waiting for {evening}. Under each is the one that''s in force until then.": "Estos números están en espera. Rigen desde: {evening}. Debajo de cada uno está el que rige hasta entonces.",
  "site/src/herd_form.Say.in_force: {heads, number} in force": "Vigente: {heads, number}",
  "site/src/herd_table.Say.count_for: Count for {herd}": "Conteo de {herd}",
  "site/src/home_screen.Say.awaited_by: Animals are missing near you. Your count could help {names}.": "Faltan animales cerca de usted. Su conteo podría ayudar a {names}.",
  "site/src/home_screen.Say.awaited_from_afar: Your count could help {names}.": "Su conteo podría ayudar a {names}.",
  "site/src/home_screen.Say.unconfirmed: A return from {evening} is waiting for your answer.": "{evening}: una devolución espera su respuesta.",
  "site/src/suggestion_card.Say.talk_to: Talk to {name}": "Hable con {name}",
  "site/src/suggestion_card.Say.should_talk: {owner} should talk to {finder}": "{owner} debería hablar con {finder}",
  "site/src/suggestion_card.Say.not_theirs: {finder} doesn''t have {owner}''s": "{finder} no tiene las de {owner}",
  "site/src/suggestion_card.Say.look_for: Look for: {mark}": "Señal: {mark}",
  "site/src/suggestion_card.Say.note_of: With the count for {herd}": "Con el conteo de {herd}",
  "site/src/suggestion_card.Say.ruled_out_by: Ruled out by {name}": "Descartado por {name}",
  "site/src/suggestion_card.Say.first_matched: First matched on {day}, at {pastures}": "Sugerido por primera vez el {day}, en {pastures}",
  "site/src/pair_card.Say.call: Call {name}": "Llamar a {name}",
  "site/src/pasture_form.Say.remove: Remove {name}?": "¿Quitar {name}?",
  "site/src/pastures_screen.Say.move_to: Move to column {column}, row {row}": "Mover a la columna {column}, fila {row}",
  "site/src/pastures_screen.Say.adjoins: Adjoins {names}": "Colinda con {names}",
  "site/src/people_screen.Say.keeps: Keeps {herd}": "Cuida {herd}",
  "site/src/people_screen.Say.make: Make {role, select, herder {herder} coordinator {coordinator} other {admin}}": "Nombrar {role, select, herder {pastor(a)} coordinator {coordinador(a)} other {administrador(a)}}",
  "site/src/people_screen.Say.make_person: Make {email} {role, select, herder {herder} coordinator {coordinator} other {admin}}": "Nombrar a {email} {role, select, herder {pastor(a)} coordinator {coordinador(a)} other {administrador(a)}}",
  "site/src/return_card.Say.returned: Back with {owner}, from {finder}": "{finder} las devolvió a {owner}",
  "site/src/return_card.Say.did_you_get: Did {name} bring these back?": "¿{name} se las devolvió?",
  "site/src/return_card.Say.did_you_give: Did you hand these to {name}?": "¿Se las entregó a {name}?",
  "site/src/return_card.Say.waiting_for: Waiting for {name} to confirm": "Falta que {name} confirme",
  "site/src/return_card.Say.confirmed: {name} confirmed": "{name} confirmó",
  "site/src/return_card.Say.not_confirmed: {name} hasn''t confirmed": "{name} no ha confirmado",
  "site/src/return_card.Say.asked_again: Saving a new number confirms it. {name} is then asked to confirm it too.": "Al guardar un número nuevo, usted lo confirma. Luego se le pide a {name} que también lo confirme.",
  "site/src/return_card.Say.begun: Begun on {day}, as a return of {animals, number}": "Iniciada el {day}, como devolución de {animals, number}",
  "site/src/return_card.Say.not_counted: {herd} hasn''t reported, so these aren''t in this evening''s figures.": "{herd} no ha reportado, así que no entran en las cifras de esta tarde.",
  "site/src/run_views.Say.short_since: Short since {day}": "Faltante desde el {day}",
  "site/src/run_views.Say.over_since: Over since {day}": "Sobrante desde el {day}",
  "site/src/run_views.Say.was_short: {animals, number} short on {day}": "{animals, plural, one {faltaba #} other {faltaban #}} el {day}",
  "site/src/run_views.Say.was_over: {animals, number} over on {day}": "{animals, plural, one {sobraba #} other {sobraban #}} el {day}",
  "site/src/wording.Say.evening_of: {weekday} evening, {date}": "Tarde del {weekday} {date}",
  "site/src/wording.Say.open_until: Open until 3 pm on {weekday}": "Abierto hasta las 3 p. m. del {weekday}",
  "site/src/wording.Say.day_of: {weekday}, {date}": "{weekday} {date}",
  "document: Three Short, Three Over": "Faltan Tres, Sobran Tres",
  "text: Keep mine": "Dejar lo mío",
  "text: Use theirs": "Usar lo otro",
  "text: This changed while you were editing.": "Esto cambió mientras usted lo editaba.",
  "text: This isn't valid.": "Esto no es válido.",
  "text: Enter a whole number.": "Escriba un número entero.",
  "text: Choose one of the options.": "Elija una de las opciones.",
  "text: Part of this form may not have loaded. Continue anyway?": "Puede que parte del formulario no haya cargado. ¿Continuar igual?",
  "text: This form hasn't finished loading. Please try again.": "El formulario no ha terminado de cargar. Inténtelo de nuevo.",
  "text: This page changed before you could answer “{text}”": "La página cambió antes de que pudiera responder a «{text}»",
  "text: Signing out. Please keep this page open while your changes are sent.": "Cerrando la sesión. Deje la página abierta mientras se envían sus cambios.",
  "text: You're signed out on this device. Waiting for the server.": "Cerró la sesión en este equipo. Esperando al servidor.",
  "text: There's nothing at this address.": "No hay nada en esta dirección.",
  "text: That wasn't saved, because the server can't be reached. Please try again.": "No se guardó porque no hay conexión con el servidor. Inténtelo de nuevo.",
  "text: Something wasn't saved, because you were being signed in or out. Please try again.": "Algo no se guardó porque se estaba abriendo o cerrando su sesión. Inténtelo de nuevo.",
  "text: {reason} An earlier try may have been saved, so please check.": "{reason} Puede que se haya guardado un intento anterior; revíselo.",
  "text: Part of it may have been done, so please check.": "Puede que se haya hecho una parte; revíselo.",
  "text: That wasn't saved, because this has changed since you opened it. Please check it and try again.": "No se guardó porque esto cambió desde que lo abrió. Revíselo e inténtelo de nuevo.",
  "text: A change wasn't kept, because its item has been closed, replaced or removed.": "Un cambio no se guardó porque su elemento se cerró, se reemplazó o se quitó.",
  "text: Waiting for the server. Please keep this page open.": "Esperando al servidor. Deje la página abierta.",
  "text: This page couldn't be brought up to date. It will keep trying.": "No se pudo actualizar la página. Se seguirá intentando.",
  "text: It will keep trying.": "Se seguirá intentando.",
  "text: That was saved, but this page couldn't be brought up to date. {reason}": "Se guardó, pero no se pudo actualizar la página. {reason}",
  "text: A change made by the previous account may or may not have been saved.": "No se sabe si se guardó un cambio de la cuenta anterior.",
  "text: Your last change may not have been saved before you left. Please check.": "Puede que su último cambio no se guardara antes de salir. Revíselo.",
  "text: Your last change wasn't saved before you left.": "Su último cambio no se guardó antes de salir.",
  "text: There have been too many tries. Please wait a while, and try again.": "Hubo demasiados intentos. Espere un rato e inténtelo de nuevo.",
  "text: Your earlier try was saved, so this one wasn't sent. Please check.": "Su intento anterior se guardó, así que este no se envió. Revíselo.",
  "text: Your earlier try may have been saved, so this one wasn't sent. Please check, and try again if you still need to.": "Puede que su intento anterior se haya guardado, así que este no se envió. Revíselo y repítalo si hace falta.",
  "text: That didn't get through, and wasn't saved. Please try again.": "No llegó y no se guardó. Inténtelo de nuevo.",
  "text: This page is out of date. Please reload it.": "La página está desactualizada. Vuelva a cargarla.",
  "text: That was saved, but this page is out of date. Please reload it.": "Se guardó, pero la página está desactualizada. Vuelva a cargarla.",
  "text: That was saved, but the server's reply was lost. Please reload the page.": "Se guardó, pero se perdió la respuesta del servidor. Vuelva a cargar la página.",
  "text: The server isn't answering, so your change may not have been saved. This page will keep checking.": "El servidor no responde y puede que su cambio no se haya guardado. La página seguirá comprobándolo.",
  "text: The change that this page was checking on was saved after all.": "El cambio que se estaba comprobando sí se guardó.",
  "text: That was the same as your earlier try, so it's been saved only once.": "Era igual a su intento anterior, así que se guardó una sola vez.",
  "text: The server refused to sign you out, so you may still be signed in.": "El servidor no cerró su sesión, así que puede seguir abierta.",
  "text: The server didn't answer. Please try again.": "El servidor no respondió. Inténtelo de nuevo.",
  "text: You're signed in now. Please try again.": "Ya inició sesión. Inténtelo de nuevo.",
  "text: Done": "Listo",
  "text: Dismiss": "Cerrar",
  "text: Some changes haven't been saved. Sign out anyway?": "Hay cambios sin guardar. ¿Cerrar la sesión igual?",
  "text: This page has changed, and your text may not have been saved. You had typed: “{text}”": "La página cambió y puede que su texto no se haya guardado. Había escrito: «{text}»",
  "text: That could be two numbers. Write {whole} or {decimal}.": "Eso puede leerse de dos maneras. Escriba {whole} o {decimal}.",
  "text: You typed {typed}, which this field would take for {value}.": "Escribió {typed}, que este campo tomaría como {value}.",
  "text: This changed to “{text}” while you were editing.": "Esto cambió a «{text}» mientras usted lo editaba.",
  "text: This page changed as it loaded, so nothing was done. Please try again.": "La página cambió al cargar y no se hizo nada. Inténtelo de nuevo.",
  "text: Some of what you typed was missed while the form was busy. Please check the form before you send it.": "Parte de lo que escribió se perdió mientras el formulario estaba ocupado. Revíselo antes de enviarlo.",
  "text: The form was busy, so it didn't take what you typed: “{text}”": "El formulario estaba ocupado y no tomó lo que escribió: «{text}»",
  "text: The form was busy, so your last press didn't count.": "El formulario estaba ocupado y su último toque no contó.",
  "text: This is required.": "Falta llenar esto.",
  "text: That changed just as you pressed it, so nothing was done. Please check it and press again.": "Eso cambió justo al tocarlo y no se hizo nada. Revíselo y toque de nuevo.",
  "text: Please sign in.": "Inicie sesión.",
  "text: The server refused that.": "El servidor lo rechazó.",
  "text: Something went wrong.": "Algo salió mal.",
  "text: The server can't be reached. Please try again.": "No hay conexión con el servidor. Inténtelo de nuevo.",
  "text: This may or may not have been saved. Please check.": "No se sabe si esto se guardó. Revíselo.",
  "text: This page did not load fully.": "La página no cargó del todo.",
  "text: Reload": "Volver a cargar",
  "text: (what you haven't saved will be lost)": "(se perderá lo que no haya guardado)",
  "text: What you had typed here has been put back.": "Se recuperó lo que había escrito aquí.",
  "text: Enter a number from 1 to 9,999.": "Escriba un número del 1 al 9999.",
  "text: Enter a name of up to 40 characters.": "Escriba un nombre de hasta 40 caracteres.",
  "text: Describe it in up to 80 characters.": "Descríbala en 80 caracteres o menos.",
  "text: Enter a name of up to 100 characters.": "Escriba un nombre de hasta 100 caracteres.",
  "text: Enter a phone number in digits, or leave it blank.": "Escriba el teléfono con cifras, o déjelo en blanco.",
  "text: Keep the note to 200 characters.": "La nota puede tener hasta 200 caracteres.",
  "text: Enter a number from 0 to 9,999.": "Escriba un número del 0 al 9999.",
  "text: Your password has been changed.": "Se cambió su contraseña.",
  "text: Password": "Contraseña",
  "text: Current password": "Contraseña actual",
  "text: New password": "Contraseña nueva",
  "text: Change password": "Cambiar la contraseña",
  "text: Saved": "Guardado",
  "text: How your neighbors reach you": "Cómo lo ubican sus vecinos",
  "text: Only the cooperative's herders and coordinators see these.": "Solo lo ven los pastores y la coordinación de la cooperativa.",
  "text: Name": "Nombre",
  "text: Phone": "Teléfono",
  "text: Save": "Guardar",
  "text: Your account": "Su cuenta",
  "text: Sign out": "Cerrar sesión",
  "text: Go to the first screen": "Ir al inicio",
  "text: Counted short": "Faltaron",
  "text: Returned": "Devueltas",
  "text: Confirmed by one": "Falta confirmar",
  "text: Probably nearby": "Quizá cerca",
  "text: Waiting on a neighbor": "Esperan a un vecino",
  "text: Unexplained": "Sin explicación",
  "text: Every herd": "Todos los rebaños",
  "text: No counts have come in.": "No ha llegado ningún conteo.",
  "text: No count so far is short, but some herds haven't reported.": "Por ahora ningún conteo tiene faltantes, pero hay rebaños sin reportar.",
  "text: Every herd has reported, and no animal is missing.": "Todos los rebaños reportaron y no falta ningún animal.",
  "text: Closed": "Cerrado",
  "text: The cooperative has no herds on this evening.": "La cooperativa no tiene rebaños en esta fecha.",
  "text: Add a herd": "Agregar un rebaño",
  "text: Correct the count": "Corregir el conteo",
  "text: Withdraw": "Retirar",
  "text: Withdraw this count?": "¿Retirar este conteo?",
  "text: The herd will show as not having reported.": "El rebaño figurará como sin reportar.",
  "text: Withdraw it": "Sí, retirarlo",
  "text: Where did they graze?": "¿Dónde pastaron?",
  "text: Give the numbers as they were before any strays went home. Those returns are recorded already.": "Anote los números como eran antes de devolver animales. Esas devoluciones ya están registradas.",
  "text: A note for the neighbors, if you like": "Una nota para los vecinos, si desea",
  "text: Send the count": "Enviar el conteo",
  "text: Cancel": "Cancelar",
  "text: Map of the evening": "Mapa de la tarde",
  "text: An arrow shows strays that may need to go home. A herd with ? hasn't reported, and is drawn where it last grazed.": "Una flecha señala animales que quizá haya que devolver. Un rebaño con ? no ha reportado, y figura donde pastó por última vez.",
  "text: Confirmed by one herder": "Falta una confirmación",
  "text: These count as returned once the other confirms too.": "Cuentan como devueltas cuando la otra persona también confirme.",
  "text: Who should talk to whom": "Quién debe hablar con quién",
  "text: A neighbor has extras of the missing color.": "A un vecino le sobran alpacas del color que falta.",
  "text: Unexplained losses": "Pérdidas sin explicación",
  "text: Every neighbor has reported, and nobody has these to spare.": "Todos los vecinos reportaron, y a nadie le quedan de sobra.",
  "text: These may be with a herd that hasn't reported.": "Pueden estar con un rebaño que no ha reportado.",
  "text: Unclaimed extras": "Sobrantes sin dueño",
  "text: Nobody nearby has been matched with these.": "No corresponden a ningún faltante cercano.",
  "text: Both herders have confirmed these.": "Los dos pastores lo confirmaron.",
  "text: Ruled out": "Descartadas",
  "text: Someone has looked, and these aren't the same animals.": "Alguien fue a ver, y no son los mismos animales.",
  "text: White": "Blanco",
  "text: Fawn": "Vicuña",
  "text: Brown": "Café",
  "text: Gray": "Gris",
  "text: Black": "Negro",
  "text: Spotted": "Manchado",
  "text: A herd needs a home pasture.": "Un rebaño necesita un pastizal habitual.",
  "text: Add the pastures": "Agregar los pastizales",
  "text: Ear mark": "Señal en la oreja",
  "text: Red and green ribbons": "Cintas rojas y verdes",
  "text: Herder": "Pastor(a)",
  "text: Nobody": "Nadie",
  "text: Home pasture": "Pastizal habitual",
  "text: Choose…": "Elija…",
  "text: Expected numbers": "Cuántas debe haber",
  "text: With which evening do these numbers begin?": "¿Desde qué tarde rigen estos números?",
  "text: If the herd changed after it was counted, choose the later one.": "Si el rebaño cambió después de contarlo, elija la segunda.",
  "text: New numbers waiting": "Números nuevos en espera",
  "text: This herd has left the cooperative": "Este rebaño dejó la cooperativa",
  "text: It stays on the board until this evening closes.": "Sigue en la pizarra hasta que cierre esta tarde.",
  "text: Enter count": "Anotar conteo",
  "text: See count": "Ver conteo",
  "text: Complete": "Completo",
  "text: Hasn't reported": "Sin reportar",
  "text: Herd": "Rebaño",
  "text: Grazed at": "Pastó en",
  "text: Count": "Conteo",
  "text: Sent": "Enviado",
  "text: Total": "Total",
  "text: Herds": "Rebaños",
  "text: Each evening's count is compared with these numbers.": "El conteo de cada tarde se compara con estos números.",
  "text: No herds yet.": "Aún no hay rebaños.",
  "text: Retired": "Retirado",
  "text: History": "Historial",
  "text: An animal that stays away is counted short again on each evening.": "Un animal que no vuelve figura como faltante cada tarde.",
  "text: No evenings yet.": "Aún no hay conteos.",
  "text: Newest evenings": "Las más recientes",
  "text: Older evenings": "Tardes anteriores",
  "text: Evening": "Tarde",
  "text: Herds counted": "Rebaños contados",
  "text: Not settled": "Sin resolver",
  "text: You don't have a herd yet": "Aún no tiene un rebaño",
  "text: Tell the coordinator that you've joined. Your herd will appear here.": "Avise a la coordinación que ya se registró. Su rebaño aparecerá aquí.",
  "text: Back to the board": "Volver a la pizarra",
  "text: Three Short, Three Over": "Faltan Tres, Sobran Tres",
  "text: My herd": "Mi rebaño",
  "text: Board": "Pizarra",
  "text: Pastures": "Pastizales",
  "text: People": "Personas",
  "text: Sign in again": "Inicie sesión de nuevo",
  "text: How many?": "¿Cuántas?",
  "text: They're back with me": "Ya las tengo",
  "text: I handed them over": "Ya las entregué",
  "text: Undo": "Deshacer",
  "text: They aren't mine": "No son mías",
  "text: Not the same animals": "No son las mismas",
  "text: Missing from": "Le faltan a",
  "text: Extra with": "Le sobran a",
  "text: Adjoins": "Colinda con",
  "text: To move it on the map, press an empty circle.": "Para moverlo en el mapa, toque un círculo vacío.",
  "text: Remove it": "Sí, quitarlo",
  "text: Remove": "Quitar",
  "text: Strays are looked for on the same pasture, and on those that adjoin it.": "Los animales perdidos se buscan en el mismo pastizal y en los colindantes.",
  "text: Add the cooperative's pastures, and they'll be drawn here.": "Agregue los pastizales de la cooperativa y aparecerán aquí.",
  "text: Choose a pasture on the map or in the list to say what it adjoins, or to move it.": "Elija un pastizal en el mapa o en la lista para indicar con cuáles colinda, o para moverlo.",
  "text: Adjoins nothing": "No colinda con ninguno",
  "text: New pasture": "Nuevo pastizal",
  "text: Add": "Agregar",
  "text: Map of the pastures": "Mapa de los pastizales",
  "text: Their invitation is on its way.": "La invitación va en camino.",
  "text: Invite someone": "Invitar a alguien",
  "text: Their name": "Nombre",
  "text: Their email": "Correo",
  "text: Their role": "Cargo",
  "text: An admin can demote or disable any other admin, including you.": "Quien administra puede quitar el cargo o desactivar a cualquier otro administrador, incluso a usted.",
  "text: Invite": "Invitar",
  "text: Enable": "Activar",
  "text: Disable": "Desactivar",
  "text: A herder sees nothing until you give them a herd, under Herds.": "Un pastor no ve nada hasta que usted le asigne un rebaño, en Rebaños.",
  "text: No herd": "Sin rebaño",
  "text: Invited": "Con invitación",
  "text: Disabled": "Cuenta desactivada",
  "text: Delete": "Eliminar",
  "text: Coordinator": "Coordinador(a)",
  "text: Admin": "Administrador(a)",
  "text: Forgot your password?": "¿Olvidó su contraseña?",
  "text: Email": "Correo",
  "text: Send a link": "Enviar un enlace",
  "text: If that address has an account, a link is on its way. We send at most one every ten minutes. If your invitation has expired, ask to be invited again.": "Si ese correo tiene una cuenta, el enlace va en camino. Enviamos como máximo uno cada diez minutos. Si su invitación venció, pida otra.",
  "text: Back": "Volver",
  "text: Choose a password": "Elija una contraseña",
  "text: Your password has been set.": "Su contraseña quedó guardada.",
  "text: Sign in with it": "Entrar con ella",
  "text: Set password": "Guardar la contraseña",
  "text: Get a new link": "Pedir otro enlace",
  "text: Yes, I confirm": "Sí, confirmo",
  "text: No, that's not right": "No, no es así",
  "text: Call it off": "Anular",
  "text: Correct the number": "Corregir el número",
  "text: The right number": "El número correcto",
  "text: Send your evening count, and find out which neighbor has your strays.": "Envíe su conteo de la tarde y sepa qué vecino tiene sus alpacas.",
  "text: Sign in": "Entrar",
  "text: Create an account": "Crear una cuenta",
  "text: Your session has ended.": "Su sesión terminó.",
  "text: Continue as a visitor": "Seguir como visitante",
  "text: Your account may have been created. If you can't sign in, try again.": "Puede que su cuenta se haya creado. Si no puede entrar, inténtelo de nuevo.",
  "text: We've emailed you a code.": "Le enviamos un código por correo.",
  "text: Code": "Código",
  "text: Join": "Registrarse",
  "text: No matches": "Sin coincidencias",
  "text: Editing": "Editando",
  "text: Removed": "Quitado",
  "text: Added": "Agregado",
  "text: Suggestions": "Sugerencias",
  "text: OK": "Aceptar",
  "text: Notifications": "Avisos",
  "text: This browser is too old for this page, so parts of it may not work.": "Este navegador es muy antiguo, y puede que partes de la página no funcionen.",
  "text: A coordinator can confirm only for a herd that was theirs when the evening opened.": "Quien coordina solo puede confirmar por un rebaño que ya era suyo cuando se abrió esa tarde.",
  "text: A herd was counted there this evening.": "Esta tarde se contó un rebaño allí.",
  "text: A password has to be 1 to 4,096 bytes.": "La contraseña debe tener de 1 a 4096 bytes.",
  "text: A return is recorded against this count, so it has to go on showing those animals as they were before they went home.": "Este conteo tiene una devolución registrada, así que debe seguir mostrando esos animales como estaban antes de devolverlos.",
  "text: A service that this site needs isn't available. Please try again.": "Un servicio que este sitio necesita no está disponible. Inténtelo de nuevo.",
  "text: Another herd has that name.": "Otro rebaño tiene ese nombre.",
  "text: Another pasture has that name.": "Otro pastizal tiene ese nombre.",
  "text: Another pasture is already there.": "Ya hay otro pastizal allí.",
  "text: Ask the coordinator to give you a herd first.": "Primero pida a la coordinación que le asigne un rebaño.",
  "text: Both herders have confirmed that already.": "Los dos pastores ya lo confirmaron.",
  "text: Called off on a later evening": "Anulada en una tarde posterior",
  "text: Choose one of the pastures.": "Elija uno de los pastizales.",
  "text: Choose the evening that these numbers begin with.": "Elija la tarde desde la que rigen estos números.",
  "text: Enter a date.": "Escriba una fecha.",
  "text: Enter the count.": "Anote el conteo.",
  "text: In an earlier return": "En una devolución anterior",
  "text: It must be a whole number from 1 to {most}.": "Debe ser un número entero del 1 al {most}.",
  "text: It's a herd's home. Give that herd another first.": "Es el pastizal habitual de un rebaño. Asígnele otro primero.",
  "text: Left from its last count": "Pendiente de su último conteo",
  "text: One of those pastures has been removed.": "Uno de esos pastizales fue quitado.",
  "text: Only the two herders can confirm a return.": "Solo los dos pastores pueden confirmar una devolución.",
  "text: Sign in again first.": "Primero inicie sesión de nuevo.",
  "text: That account has been disabled.": "Esa cuenta fue desactivada.",
  "text: That account needs a code to sign in, and this page can't take one.": "Esa cuenta necesita un código para entrar, y esta página no lo admite.",
  "text: That code is wrong or has expired.": "Ese código es incorrecto o venció.",
  "text: That didn't go through, because this has changed since you saw it. Please check it and try again.": "No se hizo, porque esto cambió desde que lo vio. Revíselo e inténtelo de nuevo.",
  "text: That email address already has an account. If it's yours, sign in.": "Ese correo ya tiene una cuenta. Si es suya, inicie sesión.",
  "text: That evening hasn't come yet.": "Esa tarde aún no llega.",
  "text: That evening isn't open. Each one closes at 3 pm the next day.": "Esa tarde no está abierta. Cada una cierra a las 3 p. m. del día siguiente.",
  "text: That has been undone already.": "Eso ya se deshizo.",
  "text: That herd has left the cooperative.": "Ese rebaño dejó la cooperativa.",
  "text: That isn't a valid email address.": "Ese correo no es válido.",
  "text: That isn't a valid name or email address.": "Ese nombre o correo no es válido.",
  "text: That isn't your current password.": "Esa no es su contraseña actual.",
  "text: That isn't your herd.": "Ese no es su rebaño.",
  "text: That isn't your password.": "Esa no es su contraseña.",
  "text: That name or email address already has an account.": "Ese nombre o correo ya tiene una cuenta.",
  "text: That name or email address already has an account. If it's yours, sign in.": "Ese nombre o correo ya tiene una cuenta. Si es suya, inicie sesión.",
  "text: That password is too common.": "Esa contraseña es demasiado común.",
  "text: That pasture has been removed.": "Ese pastizal fue quitado.",
  "text: That person has no account.": "Esa persona no tiene cuenta.",
  "text: That return has been called off.": "Esa devolución fue anulada.",
  "text: That's between two other herds.": "Eso es entre otros dos rebaños.",
  "text: That's more than were suggested.": "Son más de las que se sugirieron.",
  "text: That's no longer suggested, since something has changed.": "Eso ya no se sugiere, porque algo cambió.",
  "text: The map is full.": "El mapa está lleno.",
  "text: The other herder has just confirmed a different number. Answer that first.": "La otra persona acaba de confirmar un número distinto. Responda a eso primero.",
  "text: The password can't be the name that you sign in with.": "La contraseña no puede ser el nombre con el que entra.",
  "text: The password is too long. It can be at most {count} bytes.": "La contraseña es muy larga. Puede tener hasta {count} bytes.",
  "text: The password is too long. It can have at most {count} characters.": "La contraseña es muy larga. Puede tener hasta {count} caracteres.",
  "text: The password is too short. It needs at least {count} characters.": "La contraseña es muy corta. Necesita al menos {count} caracteres.",
  "text: There have been too many attempts. Try again later.": "Hubo demasiados intentos. Inténtelo más tarde.",
  "text: There's no such herd.": "Ese rebaño no existe.",
  "text: These are offered to nobody. A return counts on the evening when it began.": "No se ofrecen a nadie. Una devolución cuenta en la tarde en que se inició.",
  "text: They already keep another herd.": "Esa persona ya cuida otro rebaño.",
  "text: They keep a herd. Give it to someone else first.": "Esa persona cuida un rebaño. Asígnelo primero a otra.",
  "text: This link has been used or has expired.": "Este enlace ya se usó o venció.",
  "text: This site can't send email yet.": "Este sitio aún no puede enviar correos.",
  "text: This site has no room to save that. Please try again later.": "Este sitio no tiene espacio para guardar eso. Inténtelo más tarde.",
  "text: Those details don't match an account.": "Esos datos no corresponden a ninguna cuenta.",
  "text: You aren't allowed to do that.": "No tiene permiso para hacer eso.",
  "text: You don't have enough storage left for that.": "No le queda espacio suficiente para eso.",
  "text: You need an invitation to join.": "Necesita una invitación para registrarse.",
  "text: You sign in with your organization's account, so you can't add another way to sign in.": "Usted entra con la cuenta de su organización, así que no puede agregar otra forma de entrar.",
  "text: You've already been invited. To choose a password, open the link in your invitation. If that's lost or has expired, ask to be invited again.": "Ya tiene una invitación. Para elegir una contraseña, abra el enlace que trae. Si se perdió o venció, pida otra.",
  "text: You've confirmed already. The other herder has to as well.": "Usted ya confirmó. Falta que confirme la otra persona.",
  "text: Your account has been created. Please sign in.": "Su cuenta fue creada. Inicie sesión."
}
